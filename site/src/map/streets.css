.west { --curb: #a8764f; stroke-linecap: square }
.east { --curb: #56857c; stroke-linecap: round }

.curb { stroke: var(--curb); stroke-width: 19 }
.paving { stroke: var(--paving); stroke-width: 15 }
.cobbles { stroke: var(--curb); stroke-width: 2.4; stroke-dasharray: 0 8.5; opacity: 0.4 }
.plaza { fill: var(--paving); stroke: var(--curb); stroke-width: 2 }
.basin { fill: var(--water); stroke: var(--curb); stroke-width: 3 }
