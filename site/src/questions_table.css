.average { display: inline-grid; grid-template-columns: 6rem 3.25rem; align-items: center; gap: 0.25rem; text-align: end; vertical-align: middle }
.average meter { width: 100% }
.mistakes { display: flex; flex-wrap: wrap; gap: 0.25rem }
