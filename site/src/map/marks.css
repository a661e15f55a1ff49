.mark { --width: 36px; fill: none; stroke-linecap: round; stroke-linejoin: round }
.mark.wide { --width: 60px }
.edge { stroke: var(--marked); stroke-width: calc(var(--width) + 8px) }
.halo { stroke: #ffe14d; stroke-width: var(--width) }
