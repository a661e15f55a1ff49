.aiming { pointer-events: none }
.quay { fill: rgb(255 255 255 / 0.3); stroke: white; stroke-width: 3 }
.sightline { stroke: white; stroke-width: 1.8; stroke-dasharray: 5 5 }
.planned { opacity: 0.85 }
.miss { stroke: #b3261e; stroke-width: 3; stroke-dasharray: 4 4 }

/* A clicked buoy keeps the focus when the aim swings on, so a box round it would mislead. */
.buoy { cursor: pointer; outline: none }
.handle { fill: transparent }

.caption rect { fill: var(--ink); opacity: 0.92 }
.caption text { fill: var(--paper); font-size: 11.5px; text-anchor: middle }
.caption .verdict { font: 700 16px var(--font-heading) }
