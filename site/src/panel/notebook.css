.notebook {
  grid-area: notebook;
  padding: 0.9rem 1rem;
  border: 1px solid var(--rule);
  border-radius: 0.6rem;
  background: #fffdf6;
}

.notebook :global(h2) { margin: 0 0 0.3rem; font-size: 1.2rem }
.notebook :global(p) { margin: 0 0 0.6rem }
.excuse { color: var(--west-text); font-weight: 600 }
