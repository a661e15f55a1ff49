.route {
  fill: none;
  stroke: var(--ink);
  stroke-width: 3.5;
  stroke-dasharray: 1 7;
  stroke-linecap: round;
  animation: march 500ms linear infinite;
}

@keyframes march { to { stroke-dashoffset: -8 } }
.landfall { fill: var(--gold); stroke: var(--ink); stroke-width: 2 }

.trader { stroke: var(--ink); stroke-width: 0.8 }
.west .coat { fill: var(--west) }
.east .coat { fill: var(--east) }
.shade { fill: var(--shade); stroke: none }
.face { fill: #f0c8a0 }
.load { fill: var(--gold) }

@media (prefers-reduced-motion: reduce) {
  .trader { display: none }
}
