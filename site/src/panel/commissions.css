.commissions {
  grid-area: commissions;
  display: grid;
  grid-template-columns: repeat(auto-fit, minmax(min(10rem, 100%), 1fr));
  gap: 0.5rem;
  margin: 0;
  padding: 0.5rem;
  border: solid var(--rule);
  border-width: 0 1px 1px 0;
  list-style: none;
}

.commission {
  display: grid;
  grid-template-columns: 1fr auto;
  gap: 0.1rem 0.4rem;
  align-content: start;
  align-items: baseline;
  margin: 0;
  padding: 0.35rem 0.6rem;
  border: 1px solid var(--rule);
  border-radius: 0.6rem;
  background: #fffdf6;
  line-height: 1.25;
}

.title { font: 700 1rem / 1.25 var(--font-heading) }
.count { font-weight: 700; white-space: nowrap }
.description { grid-column: span 2; font-size: 0.75rem }
.met { background: #f8e9b4 }
.met .count { color: var(--east-text) }

@media (max-width: 56rem) {
  .commissions { grid-template-columns: 1fr; gap: 0.3rem; padding: 0; border: none }
}
