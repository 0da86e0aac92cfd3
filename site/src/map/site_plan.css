.plan { display: block; width: 100%; background: var(--country) }
