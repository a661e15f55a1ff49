/* Only the form scrolls, so the warning is always in view. It's above the form, where a phone's
   keyboard is least likely to reach. */
.new-game { display: flex; flex-direction: column; gap: 0.5rem }
h2 { margin: 0 }

/* The padding leaves room for the focus's ring. */
form { gap: 0.8rem; min-height: 3rem; margin: -0.3rem; padding: 0.3rem; overflow-y: auto; scroll-padding: 1rem }

/* In a small window, a toast or Stet's own notice would cover the warning or the focus. */
.new-game:has(.warning) :global([popover]) { display: none }

p { margin: 0 }
.row { flex-wrap: nowrap; align-items: end }
.row label { flex: 1; min-width: 0 }
.row input { width: 100% }

/* It keeps its height from river to river, so that Another stays under the pointer. */
.offered { display: block; min-height: 9.6rem; margin: 0; line-height: 1.3 }
dt { font-family: var(--font-heading); font-weight: 700; color: inherit }
dd { margin: 0 0 0.4rem; font-size: 0.8rem }
