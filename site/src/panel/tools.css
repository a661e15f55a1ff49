.tools { grid-area: tools; display: flex; gap: 0.5rem }
.tools button { min-height: 2.75rem }
.tool { flex: 1 }
.tool[aria-pressed="true"] { background: var(--ink); border-color: var(--ink); color: var(--paper) }
