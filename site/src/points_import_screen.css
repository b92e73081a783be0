.changes { display: flex; flex-wrap: wrap; gap: 0.1rem 1.5rem; white-space: nowrap }
