.map { position: relative; min-width: 0; min-height: 0; background: var(--country) }
.map :global(.zoomable-frame) { background: none; border: 0; border-radius: 0 }

/* The river runs on past the town, to the edges of the frame. */
svg { --line: calc(var(--unit) * 1px); overflow: visible; user-select: none }

text { text-anchor: middle; dominant-baseline: central }

.candidate { fill: var(--candidate) }
.border { stroke: var(--primary-text); stroke-width: calc(1.3 * var(--line)); stroke-linecap: round }

.pin > * { scale: var(--unit) }
.pin circle { fill: var(--ink); stroke: var(--street); stroke-width: 1.5 }
.pin text { fill: var(--street); font-size: 11px; font-weight: 700 }
