.rosettes { display: grid; grid-template-columns: repeat(4, 1fr); margin: 4px 0; padding: 0 }

li { display: grid; align-content: start; justify-items: center; margin: 0; text-align: center }
li b { font: bold min(1rem, 3.6vw) var(--font-heading) }
li svg { width: 66px; filter: grayscale(1); opacity: 0.25 }
li.won svg { filter: none; opacity: 1; animation: pin-on 0.6s cubic-bezier(0.3, 1.6, 0.6, 1) }

.ribbon { fill: #b85c82 }
.frill { fill: var(--onion); stroke: var(--onion); stroke-width: 10; stroke-linecap: round; stroke-dasharray: 0 1 }
.face { fill: var(--paper); stroke: #eeb04f; stroke-width: 2 }

.pips { display: inline-flex; gap: 2px }
.pips span { width: 7px; height: 7px; border: 1px solid var(--onion); border-radius: 50% }
.pips .won { background: var(--onion) }

@keyframes pin-on { from { scale: 0; rotate: -40deg } }
