.tint-1 { --brick: #e6a672; --tile: #b54432; --dome: #2b8fa3 }
.tint-2 { --brick: #d48560; --tile: #d0603a; --dome: #2a9d87 }

.walls, .windows, .roof, .awning { stroke: var(--ink); stroke-width: 1.1; stroke-linejoin: round }
.walls.west, .chimney { fill: var(--brick, #de9468) }
.walls.east { fill: #fffdf6 }
.roof.west, .awning.west { fill: var(--tile, var(--west)) }
.roof.east, .awning.east { fill: var(--dome, var(--east)) }
.windows { stroke-width: 0.9 }
.windows.west { fill: #ffe9a8 }
.windows.east { fill: #8fdcd8 }

.shade { fill: var(--shade) }
.facet { fill: rgb(30 40 60 / 0.18); stroke: none }
.facet.lit { opacity: 0.3 }
.door { fill: #5b4034 }
.gilt { fill: var(--gold); stroke-width: 0.8 }
.mortar, .ribs { fill: none; stroke: rgb(255 255 255 / 0.4) }
.stripes { stroke: white; stroke-width: 3.4 }

.points circle { fill: var(--gold); stroke: var(--ink); stroke-width: 1.1 }
.points text { fill: var(--ink); font-size: 12px; font-weight: 700; text-anchor: middle }

.sprouting { animation: sprout 450ms cubic-bezier(0.3, 1.8, 0.5, 1); transform-origin: 0 22px }
@keyframes sprout { from { scale: 0.8 0.5 } }
