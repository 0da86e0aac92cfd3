p { margin: 0 }
p > span { margin-left: 0.75rem; white-space: nowrap }

.plans { display: grid; grid-template-columns: repeat(auto-fill, minmax(18rem, 1fr)); gap: 1rem; margin-top: 0.75rem }

article { display: grid; grid-template-rows: auto 1fr; overflow: hidden; border: 1px solid var(--border); border-radius: var(--radius); background: var(--card) }
h3 { display: flex; align-items: center; gap: 0.5rem; margin: 0; font-size: 0.92rem }
footer { display: flex; justify-content: space-between; margin-top: auto }
.about { display: flex; flex-direction: column; gap: 0.5rem; padding: 0.75rem; font-size: 0.85rem }
.owners { overflow-wrap: anywhere }

.printed-needs { display: none }

@media print {
  /* The keys and the bars are backgrounds, which a browser would leave out. */
  .finalists { display: block; padding: 0.5rem 1rem 0; overflow: visible; print-color-adjust: exact }
  .finalists > :global(* + *) { margin-top: 1.25rem }
  .printed-needs { display: block }
  button { display: none }
  article, li { break-inside: avoid }
  h2, h2 + p { break-after: avoid }
}
