path { stroke: #4a3626; stroke-width: 1.5; stroke-linejoin: round; stroke-linecap: round }

.heap { width: 76px; margin-top: -10px }

.sheet { fill: #efe6d2 }
.donkey { fill: #a39a94 }
.eye { fill: #2b1d12 }
.legs { stroke: #635954; stroke-width: 3.2; transform-origin: 30px -14px }
.wood { fill: #b97f45 }
.wheel { fill: #e8cf9f; stroke-width: 2 }

@media (prefers-reduced-motion: no-preference) {
  .rolling .wheel { animation: roll 0.7s linear infinite }
  .rolling .legs { animation: trot 0.18s ease-in-out infinite alternate }
  .rolling .behind { animation-direction: alternate-reverse }
}

@keyframes roll { to { rotate: 360deg } }
@keyframes trot { from { transform: skewX(-18deg) } to { transform: skewX(18deg) } }
