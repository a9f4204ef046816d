.verdict { display: grid; gap: 8px }
.verdict > :is(h2, p) { margin: 0; text-align: center; text-wrap: balance }

.score { font: 1.15rem var(--font-heading) }
.score b { color: var(--onion); font-size: 3rem; font-weight: bold; line-height: 1 }

header { display: flex; align-items: center; justify-content: space-between }
h3 { margin: 0; font: bold 1.05rem var(--font-heading) }

.ranking { margin: 0; color: var(--faded-ink); font-size: 0.9em }

.row { justify-content: center; margin-top: 6px }
