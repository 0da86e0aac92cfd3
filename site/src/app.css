.app { display: flex; flex-direction: column; height: 100dvh }

header { display: flex; flex-wrap: wrap; align-items: center; gap: 0 0.75rem; padding: 0.3rem 1rem 0 }
header > :global(svg) { width: 1.5rem; height: 1.5rem; color: var(--primary-text) }
header p { margin: 0; font-size: 0.85rem }
h1 { margin: 0; font-size: 1.2rem }
.screens { margin: 0 0 0 auto; border: 0; box-shadow: none }

main { flex: 1; min-height: 0 }
.panel { display: grid; grid-template: minmax(0, 1fr) / minmax(0, 1fr); height: 100%; margin: 0; padding: 0 }
.explorer { display: grid; grid-template: minmax(0, 1fr) / 24rem minmax(0, 1fr) }
