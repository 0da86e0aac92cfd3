.app { display: flex; flex-direction: column; height: 100dvh }

header { display: flex; flex-wrap: wrap; align-items: center; gap: 0 0.75rem; padding: 0.3rem 1rem 0 }
header > :global(svg) { width: 1.5rem; height: 1.5rem; color: var(--primary-text) }
header p { margin: 0; font-size: 0.85rem }
h1 { margin: 0; font-size: 1.2rem }
.screens { margin: 0 0 0 auto; border: 0; box-shadow: none }

/* It's never taller than the window, so a parcel and its card can both be scrolled into view. */
main { flex: 1 0 min(26rem, 100dvh); min-height: 0 }
.panel { display: grid; grid-template: minmax(0, 1fr) / minmax(0, 1fr); height: 100%; margin: 0; padding: 0 }
.explorer { display: grid; grid-template: minmax(0, 1fr) minmax(0, auto) / 24rem minmax(0, 1fr) }

/* On a phone the map stays above the list, which scrolls by itself. */
@media (width < 52rem) {
  header p { display: none }
  h1 { font-size: 1.1rem }
  .screens { flex-basis: 100% }
  .explorer { grid-template: min(20rem, 50%) minmax(0, 1fr) minmax(0, auto) / minmax(0, 1fr) }
}

/* These only gather what's left off the paper, and have no part in the layout. */
.needs-bar, .pop-ups { display: contents }

/* The Finalists tab runs on over as many sheets as it needs. Its own parts' print styles are in
   views/finalists.css and views/comparison.css. */
@media print {
  .prints-in-full, .prints-in-full .panel { display: block; height: auto }
  .prints-in-full :is(.screens, .needs-bar, .pop-ups) { display: none }
}
