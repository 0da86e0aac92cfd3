.app { display: flex; flex-direction: column; height: 100dvh }

header { display: flex; flex-wrap: wrap; align-items: center; gap: 0 0.75rem; padding: 0.4rem 1rem }
header > :global(svg) { width: 1.5rem; height: 1.5rem; color: var(--primary-text) }
header p { margin: 0; font-size: 0.85rem }
h1 { margin: 0; font-size: 1.2rem }

main { display: grid; grid-template-columns: 24rem 1fr; flex: 1; min-height: 0 }
