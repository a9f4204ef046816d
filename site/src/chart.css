svg { display: block; width: 100%; max-width: 520px; margin: 4px auto 0 }
text { fill: var(--faded-ink); font-size: 11.5px }

.grid { stroke: #eadfc4 }
.belief { fill: none; stroke: var(--faded-ink); stroke-width: 1.6; stroke-linejoin: round }

circle { fill: var(--onion); stroke: var(--paper); stroke-width: 1.5 }
circle.fits { fill: var(--right) }
circle.misfits { fill: var(--paper); stroke: var(--wrong); stroke-width: 2.2 }

.caption { margin: 2px 0 0; color: var(--faded-ink); text-align: center }
