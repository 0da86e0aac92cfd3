.parcel-card {
  display: grid;
  gap: 0.4rem;
  margin: 0;
  padding: 0.5rem 1rem 0.75rem;
  overflow-y: auto;
  border-top: 2px solid var(--pointed);
  border-right: 1px solid var(--border);
  background: var(--card);
  font-size: 0.82rem;
}

header, footer { display: flex; align-items: center; justify-content: space-between; gap: 0.5rem }
header button { margin-right: -0.4rem }
h2 { margin: 0; font: 700 1rem var(--font-heading) }
p { margin: 0 }
.neighbors { display: flex; flex-wrap: wrap; align-items: baseline; gap: 0 0.6rem }

.owner { display: grid; grid-template: 1.5rem auto / auto 1fr; align-items: center; gap: 0 0.5rem }
.owner label { font-size: inherit }
.owner input { grid-column: span 2; min-height: 1.9rem; padding-block: 0 }
.roll { grid-area: 1 / 2; text-align: end }
