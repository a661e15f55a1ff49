.scores { grid-area: scores; display: grid; grid-template-columns: 1fr 5rem 1fr; gap: 0.5rem; align-items: center }
.town, .together { display: grid; gap: 0.15rem; margin: 0; line-height: 1.2 }
.town.west { --town: var(--west-text) }
.town.east { --town: var(--east-text); text-align: right }
h2 { margin: 0; color: var(--town); font-size: 1.05rem }
.east h2 { font-style: italic }

.together { text-align: center; gap: 0 }
.total { font: 700 2.7rem / 1 var(--font-heading); font-variant-numeric: lining-nums; animation: pop 350ms }
@keyframes pop { from { scale: 1.3 } }

.gauge { height: 5px; border-radius: 3px; background: var(--rule); overflow: hidden }
.gauge div { height: 100%; background: var(--town); transition: width 200ms }
.east .gauge div { margin-left: auto }

.turn { grid-column: span 3; margin: 0; padding: 0.2rem; border-radius: 1rem; color: white; font-weight: 600; text-align: center }
.turn.west { background: var(--west-text) }
.turn.east { background: var(--east-text) }
