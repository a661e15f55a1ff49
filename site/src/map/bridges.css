.west { --rail: var(--west); --pile: #8c5a43 }
.east { --rail: var(--east); --pile: #3e6467 }
.deck, .joint { fill: none }
.pier .deck { --rail: #7b5a3c; --pile: #5e452f; --paving: #d2ac7a }

.shadow { stroke: rgb(20 70 90 / 0.2); stroke-width: 18 }
.pile { stroke: var(--pile); stroke-width: 4; stroke-linecap: round }
.bridge .west .pile, .waiting .west .pile { stroke-width: 8; stroke-linecap: butt }
.rails { stroke: var(--rail); stroke-width: 20 }
.boards { stroke: var(--paving); stroke-width: 14 }
.seams { stroke: var(--rail); stroke-width: 14; stroke-dasharray: 1 5; stroke-dashoffset: 2; opacity: 0.25 }
.west .seams { stroke-dasharray: 1 12 }

.joint { --rail: #a87412; animation: appear 600ms }
.joint.kink { --paving: #ffe19a }
.joint.stair { --rail: #5d4a7a; --paving: #f3ecfb }
.stair .rails { stroke-width: 26 }
.stair .boards { stroke-width: 20 }
.treads { stroke: #8f7bb0; stroke-width: 20; stroke-dasharray: 2.6 3.8 }
@keyframes appear { from { opacity: 0 } }

.ornament, .pennant { stroke: var(--ink); stroke-width: 1.3; stroke-linejoin: round }
.pennant, .roof { fill: var(--rail) }
.gilt { fill: var(--gold) }
.glow { fill: #fff3b8; stroke: none; opacity: 0.55 }
.plinth { fill: #b9a583 }
.floor { fill: var(--paving) }
.posts { stroke-width: 2.2 }
.landing { fill: #d2ac7a; stroke: #96734c }
.coat { fill: #44618f }
.face { fill: #f0c8a0 }
.rod { fill: none }
.fishing-line, .rings { fill: none; stroke: white; stroke-width: 0.9 }
.float { fill: #e5402f; stroke: none; animation: bob 1.4s ease-in-out infinite alternate }
@keyframes bob { to { translate: 0 2.5px } }
