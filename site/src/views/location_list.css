.results { overflow-y: auto; border-right: 1px solid var(--border) }

header { display: grid; gap: 0.6rem; padding: 0.9rem 1rem }
h2 { margin: 0; font: 700 1.35rem var(--font-heading) }
p { margin: 0 }
ol { margin: 0; padding: 0; list-style: none }
li { margin: 0; border-top: 1px solid var(--border) }

.location { display: grid; grid-template-columns: auto 1fr auto; align-items: center; gap: 0 0.7rem; width: 100%; padding: 0.6rem 1rem; border-radius: 0; outline-offset: -2px }
.location:hover { background: var(--muted) }
.location-number { grid-row: span 2 }
.figures { grid-column: span 2; color: var(--muted-foreground) }
