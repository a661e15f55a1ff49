.dot { fill: white; stroke: var(--ink); stroke-opacity: 0.55; stroke-width: 1.5 }
/* A white dot would be lost among a house's windows. */
.dot.clearing { fill: #d81e1e; stroke: white; stroke-opacity: 1; stroke-width: 2.5 }
.ghostly { opacity: 0.65 }
.lane { stroke: white; stroke-width: 15; stroke-linecap: round }

.target { fill: transparent; stroke-width: 2.5; stroke-linejoin: round; outline: none; cursor: default }
.target.open { cursor: pointer }
.target.current { stroke: rgb(58 46 42 / 0.3) }
.target.current.open { stroke: white }
.target.current:focus-visible, .target:focus-visible { stroke: var(--ink); stroke-width: 3.5 }
