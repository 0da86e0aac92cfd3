.map { position: relative; min-width: 0; min-height: 0; background: var(--country) }
.map :global(.zoomable-frame) { background: none; border: 0; border-radius: 0 }

/* The river runs on past the town, to the edges of the frame. */
svg { overflow: visible; user-select: none }
