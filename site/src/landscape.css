.landscape {
  --meadow: #cfdfa3;
  --pasture: #c3d794;
  --leaves: #86b05c;
  --shade: #5f8a45;
  --water: #93c6d6;
  stroke-linecap: round;
  stroke-linejoin: round;
}

.autumn { --meadow: #ecd99c; --pasture: #e5cd89; --leaves: #e0903f; --shade: #a9682c }

path, rect { transition: fill 1.5s, stroke 1.5s }

.meadow { fill: var(--meadow) }
.pasture { fill: var(--pasture) }
.bank, .river, .current, .road, .reeds, .tuft, .hill { fill: none }
.bank { stroke: #6fa6b8; stroke-width: 25 }
.river { stroke: var(--water); stroke-width: 21 }
.current { stroke: #d9eef2; stroke-width: 2; stroke-dasharray: 14 34 6 22 }

.verge { stroke: #b39767; stroke-width: 15 }
.surface { stroke: #f7ecd0; stroke-width: 11.5 }
.low .verge { stroke-dasharray: 2 7; stroke-linecap: butt; stroke: #8a6a44; stroke-width: 17 }
.low .surface { stroke: #e9d6a8 }
.autumn .low { opacity: 0.35 }
.bridge rect { fill: #dcc79a }
.bridge path { fill: none; stroke: #7d6446; stroke-width: 3.5 }

.marsh { fill: #a3c39c; stroke: #8db08b; stroke-width: 2 }
.reeds { stroke: #5c7f47; stroke-width: 1.8 }
.cattails { stroke: #7a4f2b; stroke-width: 4 }
.flood { animation: rise 1.5s ease-out }
.flood path { fill: var(--water); stroke: #6fa6b8; stroke-width: 2 }
.flood text { fill: #1f4f61; font: italic 20px var(--font-heading); text-anchor: middle }

.trunk { stroke: #7a5a3a; stroke-width: 3.5 }
.oak { fill: var(--leaves); stroke: var(--shade); stroke-width: 1.5 }
.fir { fill: #5f9163; stroke: #44714b; stroke-width: 1.5 }
.tuft, .hill { stroke: var(--shade); stroke-width: 1.8; opacity: 0.55 }

@keyframes rise { from { scale: 0 } }
