.board {
  grid-area: board;
  flex: 1;
  min-height: 0;
  overflow: hidden;
  border-right: 1px solid var(--rule);
  background: #e9e4c6;
}

svg {
  display: block;
  width: 100%;
  height: 100%;
  overflow: visible;
  user-select: none;
  -webkit-tap-highlight-color: transparent;
}

@media (max-width: 56rem) {
  .board { height: min(78vw + 3rem, 85dvh); border-right: none }
}
