text { text-anchor: middle }
.town { font: 700 19px var(--font-heading) }
.town.west { fill: var(--west-text); letter-spacing: 0.32em; text-transform: uppercase }
.town.east { fill: var(--east-text); font-size: 23px; font-style: italic; letter-spacing: 0.12em }
.height { fill: var(--ink); font-size: 11.5px; opacity: 0.8 }
