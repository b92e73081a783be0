.average { display: inline-grid; grid-template-columns: 6rem 3.25rem; align-items: center; gap: 0.25rem; text-align: end }
.average meter { width: 100% }
.mistakes { --gap: 0.25rem }
