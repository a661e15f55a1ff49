.tools { grid-area: tools; display: flex; gap: 0.35rem }
.tools button { flex: 1; min-height: 2.75rem; padding-inline: 0.25rem }
.tool[aria-pressed="true"] { background: var(--ink); border-color: var(--ink); color: var(--paper) }
