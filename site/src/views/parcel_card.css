.parcel-card {
  position: absolute;
  top: 0.75rem;
  right: 0.75rem;
  display: grid;
  gap: 0.4rem;
  width: 18rem;
  padding: 0.5rem 0.85rem 0.75rem;
  border: 1px solid var(--border);
  border-radius: var(--radius);
  background: var(--card);
  box-shadow: 0 4px 18px #0003;
  font-size: 0.82rem;
}

header, footer { display: flex; align-items: center; justify-content: space-between; gap: 0.5rem }
header button { margin-right: -0.4rem }
h2 { margin: 0; font: 700 1rem var(--font-heading) }
p { margin: 0 }
.neighbors { display: flex; flex-wrap: wrap; align-items: baseline; gap: 0 0.6rem }

/* A phone's map is too small to cover. */
@media (width < 52rem) {
  .parcel-card { position: fixed; inset: auto 0.5rem 0.5rem; width: auto }
}
