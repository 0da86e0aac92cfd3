.site-fill { fill: var(--chosen) }
.site-border { stroke: var(--ink); stroke-width: calc(2 * var(--line)); stroke-linecap: round }
.displaced { fill: var(--displaced) }

.parcel-number {
  font-size: calc(11 * var(--line));
  font-weight: 700;
  text-anchor: middle;
  dominant-baseline: central;
  fill: var(--ink);
  paint-order: stroke;
  stroke: var(--street);
  stroke-opacity: 0.7;
  stroke-width: calc(2.2 * var(--line));
  stroke-linejoin: round;
}
