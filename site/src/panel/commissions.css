.commissions {
  grid-area: commissions;
  display: grid;
  grid-template-columns: repeat(auto-fit, minmax(min(10rem, 100%), 1fr));
  gap: 0.5rem;
  margin: 0;
  padding: 0.5rem;
  border: solid var(--rule);
  border-width: 0 1px 1px 0;
  list-style: none;
}

li { display: grid; margin: 0 }

.commission {
  display: flex;
  flex-wrap: wrap;
  justify-content: space-between;
  gap: 0.1rem 0.4rem;
  align-content: start;
  align-items: baseline;
  padding: 0.35rem 0.6rem;
  border: 1px solid var(--rule);
  border-radius: 0.6rem;
  background: #fffdf6;
  line-height: 1.25;
}

.title { font: 700 1rem / 1.25 var(--font-heading) }
.count { font-weight: 700; white-space: nowrap }
.description { flex-basis: 100%; font-size: 0.75rem }
.met { background: #f8e9b4 }
.marked { border-color: var(--marked); box-shadow: 0 0 0 1px var(--marked) }
.met .count { color: var(--east-text) }

@media (max-width: 56rem) {
  .commissions { grid-template-columns: 1fr; gap: 0.3rem; padding: 0; border: none }
}
