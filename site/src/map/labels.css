text {
  text-anchor: middle;
  dominant-baseline: central;
  paint-order: stroke;
  stroke: var(--street);
  stroke-width: calc(2 * var(--line));
  stroke-linejoin: round;
}

.street-names { font-size: calc(9 * var(--line)); fill: var(--map-text) }
.landmarks { font: italic calc(11 * var(--line)) var(--font-heading); fill: var(--landmark-text) }
.landmarks text { stroke-opacity: 0.5 }
