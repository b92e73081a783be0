.working { position: sticky; top: 5rem }
.working dl { display: flex; flex-direction: column; gap: 0.4rem; margin: 0 }
.working dl > div { display: flex; justify-content: space-between; gap: 1rem }
.working dt { font-weight: 400 }
.working dd { margin: 0; font-variant-numeric: tabular-nums }
.working b { color: var(--foreground) }
.sum { padding-top: 0.4rem; border-top: 1px solid var(--border) }
