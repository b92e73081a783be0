section { border-top: 1px solid var(--border); padding-top: 1.25rem }
h2 { font: 700 1.35rem var(--font-heading) }

.tiles { display: grid; grid-template-columns: repeat(auto-fill, minmax(min(21rem, 100%), 1fr)); gap: 1rem }
.tiles:empty { display: none }
.tile { display: flex; flex-direction: column; gap: 0.5rem; color: inherit; text-decoration: none }
.tile:hover { border-color: var(--ring) }
.tile h3 { margin: 0; font-size: 1.05rem }
.tile > .row { margin-top: auto; padding-top: 0.5rem }
.tile-score { color: var(--muted-foreground) }
.tile-score b { font: 700 1.75rem var(--font-heading) }
.tile-score b:not(.success) { color: var(--foreground) }
