.pile { max-height: 75vh; margin: 0; padding: 0.35rem; overflow-y: auto; list-style: none }
.pile li { margin: 0 }
.pile button { display: grid; grid-template-columns: minmax(0, 1fr) auto; gap: 0 0.5rem; width: 100%; padding: 0.55rem 0.75rem; border-radius: var(--radius); text-align: start }
.pile button:hover { background: var(--muted) }
.pile button[aria-current] { background: var(--selected) }
.pile small { grid-column: 1 / -1 }
