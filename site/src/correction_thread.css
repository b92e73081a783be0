h3 { font: 600 0.75rem var(--font-sans); letter-spacing: 0.05em; text-transform: uppercase; color: var(--muted-foreground) }
p { white-space: pre-wrap; overflow-wrap: anywhere }

.attempt { display: grid; gap: 0.4rem }
.attempt > h3 { margin-top: 0.5rem }
.earlier { padding-bottom: 0.75rem; border-bottom: 1px solid var(--border) }
.earlier > .stack { margin-top: 0.75rem }

.note { --pen: var(--warning); display: grid; gap: 0.25rem; padding: 0.75rem 1rem; border-radius: var(--radius); background: var(--warning-soft) }
.note.accepted { --pen: var(--success); background: var(--success-soft) }
.note h3 { color: var(--pen) }
