text { text-anchor: middle }
.town { font: 700 19px var(--font-heading) }
.town.west { fill: var(--west-text); letter-spacing: 0.32em; text-transform: uppercase }
.town.east { fill: var(--east-text); font-size: 23px; font-style: italic; letter-spacing: 0.12em }
.height { fill: var(--ink); font-size: 11.5px; opacity: 0.8 }

/* A height only just fits between a hexagon's dot and its edges, so the typeface is a known width. */
@media (max-width: 56rem) {
  .height { font-family: Arial, "Liberation Sans", sans-serif; opacity: 1; translate: -1.5px -2px }
  .figure { font-size: 21px }
}
