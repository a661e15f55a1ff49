.board {
  grid-area: board;
  flex: 1;
  min-height: 0;
  container-type: size;
  overflow: clip;
  border-right: 1px solid var(--rule);
  background: #e9e4c6;
}

/* The zoom buttons get a strip of their own, on whichever side the map has more room to spare. The
   countryside runs on under them. */
.board :global(.zoomable) { padding: 0 0 2.75rem }
.board :global(.zoomable-frame) { overflow: visible }

@container (min-aspect-ratio: 9 / 7) {
  .board :global(.zoomable) { padding: 0 2.75rem 0 0 }
  .board :global(.zoomable-buttons) { flex-direction: column }
}

svg {
  display: block;
  width: 100%;
  height: 100%;
  overflow: visible;
  user-select: none;
  -webkit-tap-highlight-color: transparent;
}

@media (max-width: 56rem) {
  .board { height: min(78vw + 3rem, 85dvh); border-right: none }
}
