.zone { fill: var(--zone) }
.flood-ground { fill: var(--flood) }
.flood-ripple { stroke: var(--water); stroke-width: 2.5; stroke-linecap: round }
.strip-ground { fill: var(--strip) }
.strip-hatch { stroke: var(--strip-hatch); stroke-width: 4 }
.cut-off-ground { fill: var(--cut-off) }
.cut-off-dot { fill: var(--chosen) }
.water { fill: var(--water) }
.streets { fill: var(--street); stroke: var(--street); stroke-width: 2 }
.lot-lines { fill: none; stroke: var(--lot-line); stroke-width: calc(0.6 * var(--line)) }
.buildings { fill: var(--building) }
