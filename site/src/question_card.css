.question h2 { font-size: 1.1rem }
.quiet { padding-block: 0.65rem; background: none; box-shadow: none; color: var(--muted-foreground) }

.choices { display: flex; flex-flow: row wrap; gap: 0.5rem }
.choices label { padding: 0.35rem 0.75rem; border: 1px solid var(--border); border-radius: 2rem; font-weight: 400; cursor: pointer }
.choices label:has(:checked) { border-color: var(--ring); background: var(--selected) }
