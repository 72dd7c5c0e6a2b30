.page { display: grid; grid-template-columns: minmax(0, 1fr); gap: 0.75rem; max-width: 112rem; margin: auto; padding: 0.75rem 1rem 2rem }
.desk { display: grid; grid-template-columns: minmax(0, 1fr) 21rem; gap: 0.75rem; align-items: start }
.column { display: grid; grid-template-columns: minmax(0, 1fr); gap: 0.75rem }
.column:last-child { position: sticky; top: 0.75rem }
