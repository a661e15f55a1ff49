.notebook {
  grid-area: notebook;
  padding: 0.9rem 1rem;
  border: 1px solid var(--rule);
  border-radius: 0.6rem;
  background: #fffdf6;
}

.notebook :global(h2) { margin: 0 0 0.3rem; font-size: 1.2rem }
.notebook :global(p) { margin: 0 0 0.6rem }
.excuse { color: var(--west-text); font-weight: 600 }
.notebook p.meets { margin: 0.4rem 0 0; padding: 0.25rem 0.6rem; border-radius: 0.4rem; background: #f8e9b4; font-weight: 700 }
