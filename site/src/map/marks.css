.site-fill { fill: var(--chosen) }

/* The stroke closes the cracks that rounding leaves between a patch's shards. */
.piece { stroke: var(--chosen); stroke-width: 1.5; stroke-linejoin: round }

.site-border { stroke: var(--ink); stroke-width: calc(2 * var(--line)); stroke-linecap: round }
.displaced { fill: var(--displaced) }

.parcel-number {
  font-size: calc(11 * var(--line));
  font-weight: 700;
  text-anchor: middle;
  dominant-baseline: central;
  fill: var(--ink);
  paint-order: stroke;
  stroke: var(--street);
  stroke-opacity: 0.7;
  stroke-width: calc(2.2 * var(--line));
  stroke-linejoin: round;
}
