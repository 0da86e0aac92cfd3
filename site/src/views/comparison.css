header { display: flex; flex-wrap: wrap; align-items: center; justify-content: space-between; gap: 0.5rem; margin-bottom: 0.75rem }
p { margin: 0 }

.name { display: flex; align-items: center; gap: 0.7rem }
.name small { display: block }
.beaten { color: var(--primary-text) }

.measure { display: grid; gap: 0.25rem; min-width: 7rem }
.amount { display: flex; justify-content: end; gap: 0.3rem }
.track { height: 0.5rem; overflow: hidden; border-radius: 0.25rem; background: var(--muted) }
.bar { display: block; height: 100%; background: var(--building) }
.best { color: light-dark(#1d6b3c, #7fd6a0); font-weight: 700 }
.best .bar { background: currentColor }

@media print {
  button { display: none }
  .measure { min-width: 0 }
  .comparison :global(tr) { break-inside: avoid }
}
