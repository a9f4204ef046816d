.brief { margin: 6px 0 10px; font-size: 1rem }
.brief strong { color: var(--onion); font-weight: bold }

.tolls { margin: 0; padding: 0; list-style: none }
.tolls li { margin: 0; padding: 6px 0; border-top: 1px dotted var(--rule) }

h3 { margin: 8px 0 0; font: bold 1.05rem var(--font-heading) }
.forecast .muted { margin: 0 }

.crate { display: block; width: min(100%, 340px); margin: 8px auto 12px; border-radius: 10px; background: var(--parchment) }
.gone { --skin: var(--village); scale: 0.68; opacity: 0.8; animation: shrink 1s }

@keyframes shrink { from { scale: 1.2; opacity: 1 } }
