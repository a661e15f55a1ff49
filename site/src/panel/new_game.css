form { gap: 0.8rem }
p { margin: 0 }
.row { flex-wrap: nowrap; align-items: end }
.row label { flex: 1; min-width: 0 }
.row input { width: 100% }

/* It keeps its height from river to river, so that Another stays under the pointer. */
.offered { display: block; min-height: 9.6rem; margin: 0; line-height: 1.3 }
dt { font-family: var(--font-heading); font-weight: 700; color: inherit }
dd { margin: 0 0 0.4rem; font-size: 0.8rem }
