.meadow { fill: #e9e4c6 }
.shore { fill: none; stroke: #f6efd8; stroke-width: 30 }
.water { fill: var(--water); stroke: #a9d6da; stroke-width: 10 }
.shade { fill: var(--shade) }

.ripple {
  fill: none;
  stroke: white;
  stroke-width: 1.6;
  stroke-linecap: round;
  opacity: 0.35;
  animation: drift 7s linear infinite;
}

@keyframes drift {
  from { translate: 0 -24px; opacity: 0 }
  50% { opacity: 0.55 }
  to { translate: 0 24px; opacity: 0 }
}

.ducks { translate: 0 250px; animation: paddle 110s -35s linear infinite }
.duck { fill: white }
.duckling .duck { fill: #ffe38a }
.beak { fill: #ec8b2f }
.wake { fill: rgb(255 255 255 / 0.25) }

@keyframes paddle {
  from { translate: -20px -60px; opacity: 0 }
  4%, 96% { opacity: 1 }
  to { translate: 20px 800px; opacity: 0 }
}

.west { --wall: #b18a52; --seam: #c5a463 }
.west.low { --ground: #dfc280 }
.west.middle { --ground: #ecd59c }
.west.high { --ground: #f7e8bd }
.east { --wall: #6d926c; --seam: #84ab80 }
.east.low { --ground: #a0c496 }
.east.middle { --ground: #b9d6aa }
.east.high { --ground: #d4e7c2 }

.wall { fill: var(--wall); stroke: var(--wall); stroke-width: 1.5 }
.tiles { fill: var(--ground); stroke: var(--seam); stroke-width: 1.5 }
.quays { fill: url(#flagstones) }
.hatching { stroke: rgb(60 50 40 / 0.15); stroke-width: 1.5 }

.trunk { stroke: #76543a; stroke-width: 3 }
.apple { fill: #8fa84e; stroke: #647c36; stroke-width: 1.2 }
.fruit { stroke: #d9583b; stroke-width: 3.4; stroke-linecap: round }
.cypress { fill: #4c8864; stroke: #356549; stroke-width: 1.2 }
.wild { opacity: 0.45 }
