.inspection { margin-top: 0.7rem; padding-top: 0.6rem; border-top: 1px dashed var(--rule) }
h3 { margin: 0 0 0.2rem; font-size: 1.05rem }
ul { margin: 0; padding: 0; list-style: none }
li { margin: 0 }
