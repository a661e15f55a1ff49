.controls { display: flex; gap: 0.4rem; margin: 0.5rem 0 0.6rem }
.controls .primary { flex: 1 }

.measurements { display: grid; grid-template-columns: repeat(3, 1fr); gap: 0.4rem; margin: 0 0 0.6rem }
.measurements div { padding: 0.3rem; border-radius: 0.4rem; background: #f3ecd6; text-align: center }
dt { font-size: 0.75rem }
dd { margin: 0; font-size: 1.1rem; font-weight: 700; line-height: 1.2 }
