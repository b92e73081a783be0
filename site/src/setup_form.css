/* The look keeps a screen's own form narrow, and these have two columns. */
form { max-width: none }

.question-fields { display: grid; gap: 0.5rem }
.question-fields > div { display: grid; grid-template-columns: 3.5rem minmax(0, 1fr) 4.25rem 2.25rem; gap: 0.5rem; align-items: start }
.question-fields input { width: 100% }

.terms-preview { padding: 0.75rem; border-radius: var(--radius); background: var(--muted); font-size: 0.85rem }
.terms-preview ul { display: flex; flex-wrap: wrap; justify-content: space-between; gap: 0 0.5rem; margin: 0.25rem 0 0; padding: 0; list-style: none }
.terms-preview li { margin: 0 }
