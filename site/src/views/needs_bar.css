.needs {
  display: flex;
  flex-wrap: wrap;
  gap: 0.5rem 0.9rem;
  padding: 0.55rem 1rem 0.7rem;
  border-block: 1px solid var(--border);
  background: var(--card);
}

fieldset { display: flex; flex-flow: row nowrap; align-items: center; gap: 0.4rem; min-width: 0; margin: 0; padding: 0; border: 0 }
legend, .one-piece span { margin-bottom: 0.2rem; padding: 0; font-size: 0.78rem; font-weight: 600; color: var(--muted-foreground) }

.amount { flex: 1 1 9rem }
.amount input { flex: none; width: 4.2rem; text-align: right; font-variant-numeric: tabular-nums }
.amount input[type="range"] { flex: 1; min-width: 0 }

/* Its words are above it, in line with the legends, so that the needs fit on one row at 1280 px. */
.one-piece { display: grid; grid-template: auto 1fr / auto; place-items: center; gap: 0 }

.zoning { flex-wrap: wrap; gap: 0.25rem }
.zoning label { gap: 0.35rem; padding: 0.4rem; border-radius: var(--radius); background: var(--zone); font-size: 0.82rem }

/* These float, since a notice that moved the page would spoil the click that had left the field. */
.refusals { position: fixed; inset: auto 1rem 1rem; z-index: 3; display: grid; gap: 0.5rem; width: fit-content; margin-inline: auto }
.refusals > :global(*) { display: flex; gap: 1rem; justify-content: space-between; padding: 0.75rem 1rem; border-radius: var(--radius); background: var(--foreground); color: var(--background) }
.refusals :global(button) { color: inherit }

.toggle { display: none }

@media (width < 52rem) {
  .toggle { display: flex; justify-content: space-between; padding: 0.6rem 1rem; border-radius: 0; white-space: normal; text-align: start }
  .toggle[aria-expanded="false"] + .needs { display: none }
}
