.sign { stroke: var(--ink); stroke-width: 1.2; stroke-linecap: round; stroke-linejoin: round }
.sign path { fill: none; stroke-width: 1.8 }
.kink { fill: #ffd873 }
.stair { fill: #d6c4f2 }
.pavilion { fill: #ffb5a3 }
.waits { fill: white }
.misses { fill: #c5c9c8 }
