dl { display: grid; grid-template-columns: 1fr; gap: 0.15rem; margin: 0 }
div { display: flex; justify-content: space-between }
dt, dd { margin: 0; color: inherit; font: inherit; font-variant-numeric: tabular-nums }
.usable { padding-top: 0.2rem; border-top: 1px solid; font-weight: 700 }
.in-pieces { margin: 0; font-weight: 600 }
