.menu {
  grid-area: menu;
  display: flex;
  flex-wrap: wrap;
  justify-content: space-between;
  padding: 0.5rem 0;
  border-top: 1px solid var(--rule);
}
