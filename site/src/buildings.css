path { stroke: #4a3626; stroke-width: 1.5; stroke-linejoin: round; stroke-linecap: round }

.yard { fill: #f7ecd0; stroke: #b39767; stroke-width: 1.8 }
.wall, .sails { fill: #fffaf0 }
.stone { fill: #d5cdbd }
.roof { fill: var(--village) }
.opening { fill: #5b4331; stroke: none }
.hay { fill: #e8c468 }
.barn { fill: #a8503c }
.barn-door { fill: none; stroke: #fff3dc }
.soil { fill: #a07c55; stroke: #866442 }
.awning { fill: var(--onion) }
.bulb { fill: var(--skin, #eeb04f); stroke: #7d4a1b; stroke-width: 1.2 }
.shoots { stroke: #3f6d2a; stroke-width: 2 }

@media (prefers-reduced-motion: no-preference) {
  .sails { animation: turn 16s linear infinite }
}

@keyframes turn { to { rotate: 360deg } }
