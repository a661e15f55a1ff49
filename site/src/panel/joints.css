.joints { grid-area: joints; margin: 0; padding: 0; list-style: none }

.entry {
  display: grid;
  grid-template-columns: 1.9rem 1fr auto;
  column-gap: 0.55rem;
  align-items: center;
  margin: 0;
  padding: 0.3rem 0.45rem;
  border-radius: 0.5rem;
  line-height: 1.25;
}

.called-for { background: #f8e9b4 }
svg { grid-row: span 2 }
h3 { margin: 0; font-size: 1rem }
.built { color: var(--east-text); font-weight: 700 }
.limits { grid-column: span 2; display: flex; flex-wrap: wrap; column-gap: 0.7rem; font-size: 0.75rem }
.broken { color: #b3261e; text-decoration: line-through }
