.map { grid-row: span 2; display: grid; grid-template: minmax(0, 1fr) auto / minmax(0, 1fr) auto; min-height: 0; background: var(--country) }
.map :global(.zoomable-frame) { grid-column: span 2; container-type: size; background: none; border: 0; border-radius: 0 }

/* The zoom buttons go beside the legend, since anywhere in the frame they'd hide a parcel or a pin. */
.map :global(.zoomable) { display: contents }
.map :global(.zoomable-buttons) { position: static; grid-area: 2 / 2; align-items: center; padding: 0.15rem 0.5rem 0.15rem 0 }
.legend, .map :global(.zoomable-buttons) { border-top: 1px solid var(--border); background: var(--background) }

/* The zoom is measured on the box round the drawing, so that box has to have the town's shape. */
.map :global(:has(> .town)) { width: min(100cqw, 100cqh * var(--shape)); margin: auto }

/* The river runs on past the town, to the edges of the frame. */
svg { --line: calc(var(--unit) * 1px); overflow: visible; user-select: none; pointer-events: none }

.candidate { fill: var(--candidate) }
.border { stroke: var(--primary-text); stroke-width: calc(1.2 * var(--line)); stroke-linecap: round }
.pointed { stroke: var(--pointed); stroke-width: calc(3 * var(--line)); stroke-linecap: round }

.pin { cursor: pointer; pointer-events: auto }
.pin > * { scale: var(--unit) }
.pin circle { fill: var(--ink); stroke: var(--street); stroke-width: 1.5 }
.pin:hover circle { fill: var(--pointed) }
.pin text { fill: var(--street); font-size: 11px; font-weight: 700; text-anchor: middle; dominant-baseline: central }

.legend {
  grid-area: 2 / 1;
  display: flex;
  flex-wrap: wrap;
  align-content: center;
  gap: 0.1rem 1.1rem;
  margin: 0;
  padding: 0.4rem 0.25rem 0.4rem 1rem;
  font-size: 0.78rem;
  list-style: none;
}

.legend li { margin: 0 }

.ruled-out { fill: var(--ink); fill-opacity: 0.55 }
.inspected { fill: none; stroke: var(--pointed); stroke-width: calc(2.5 * var(--line)); stroke-linejoin: round }
.parcel-target { fill: transparent; cursor: pointer; pointer-events: auto }
.parcel-target:hover { fill: color-mix(in srgb, var(--pointed) 18%, transparent) }

@media (width < 52rem) {
  .map { order: -1; grid-row: auto; border-bottom: 1px solid var(--border) }
  .pin > * { scale: calc(var(--unit) * 1.9) }
  svg { --line: calc(var(--unit) * 1.9px) }
  .legend { gap: 0 0.7rem; font-size: 0.7rem }
}
