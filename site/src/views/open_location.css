header { display: grid; justify-items: start; gap: 0.3rem; padding: 0 1rem 0.8rem }
nav { position: sticky; top: 0; z-index: 1; padding: 0.4rem 0.5rem; background: var(--background) }
h2 { display: flex; align-items: center; gap: 0.55rem; margin: 0; font: 700 1.2rem var(--font-heading) }
p, li { margin: 0 }
ol, ul { margin: 0; padding: 0; list-style: none }

.choice { position: relative; border-top: 1px solid var(--border) }
.choice > .plain { display: grid; grid-template-columns: 1fr; gap: 0; width: 100%; padding: 0.6rem 1rem; border-radius: 0; outline-offset: -2px }
.choice:hover { background: var(--muted) }
#chosen { scroll-margin-top: 2.5rem; background: color-mix(in srgb, var(--candidate) 16%, var(--card)) }

.details { display: grid; gap: 0.4rem; padding: 0 1rem 0.9rem; font-size: 0.85rem }
.members { padding-block: 0.4rem; border-block: 1px solid var(--border) }
.members .muted { overflow-wrap: anywhere }
.members button:hover { color: var(--pointed) }
.members button { display: grid; width: 100%; min-height: 1.5rem; font-size: inherit; grid-template-columns: 1.8rem 1fr auto; gap: 0.4rem; font-variant-numeric: tabular-nums }

.choice > .star { position: absolute; top: 0.8rem; right: 0.7rem }
.star[aria-pressed="true"] :global(svg) { fill: var(--chosen); color: var(--primary-text) }
