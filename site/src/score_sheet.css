.score-sheet :global(td) { border-inline-end: 1px solid var(--border) }
.score-sheet :global(:is(td, th):first-child) { padding-inline-start: 0.75rem }
.score-sheet :global(:is(td, th):last-child) { padding-inline-end: 0.75rem; border-inline-end: 0 }
.two-lines { padding-block: 0.35rem }

/* The grid is scrolled into view as it gets the focus, which would put another student's row under
   a pressed pointer. With margins past both ends of the window, it counts as in view already. */
.score-sheet :global(table:active) { scroll-margin-block: 100vh }

.without-news :global(.grid-news) { display: none }
