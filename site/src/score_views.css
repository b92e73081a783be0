.figures { display: flex; flex-wrap: wrap; gap: 0.75rem clamp(1.25rem, 5vw, 3.5rem); margin: 0 }
.figures dt { color: var(--muted-foreground); font-weight: 400 }
.figures dd { margin: 0; color: var(--muted-foreground) }
.figures b { font: 700 clamp(1.75rem, 6vw, 2.5rem) / 1.15 var(--font-heading); color: var(--foreground) }
.figures small { display: block; font-size: 1em }
.gained b { color: var(--success) }

.score-bar { position: relative; width: 100%; min-width: 8rem; height: 0.75rem; border-radius: 3px; background: var(--accent); print-color-adjust: exact }
.score-bar i { position: absolute; inset-block: 0; inset-inline-start: 0; border-radius: 3px 0 0 3px }
.score-bar .ceiling { inset-block: -0.25rem; border-radius: 0 }

.original { background: var(--chart-1) }
.earned { background: var(--success-mark) }
.waiting { background: repeating-linear-gradient(135deg, var(--success-mark) 0 2px, var(--success-soft) 2px 5px) }
.ceiling { border-inline-end: 2px solid var(--foreground) }

.legend { display: flex; flex-wrap: wrap; gap: 0.25rem 1.25rem; margin: 0; padding: 0; font-size: 0.85rem; color: var(--muted-foreground) }
.legend li { display: flex; align-items: center; gap: 0.4rem; margin: 0 }
.legend i { height: 0.75rem }
.legend i:not(.ceiling) { width: 0.75rem; border-radius: 2px }
