.page { display: grid; grid-template-columns: minmax(0, 1fr); gap: 0.75rem; max-width: 112rem; margin: auto; padding: 0.75rem 1rem 2rem }
.desk { display: grid; grid-template-columns: minmax(0, 1fr) 21rem; gap: 0.75rem; align-items: start }
.column { display: grid; grid-template-columns: minmax(0, 1fr); gap: 0.75rem }
.column:last-child { position: sticky; top: 0.75rem }

/* In one column, the orders come straight after the picture and the weather. */
@media (width < 62rem) {
  .page { padding-inline: 0.5rem }
  .desk { grid-template-columns: minmax(0, 1fr) }
  .column { display: contents }
  .desk :global(.closure) { order: -5 }
  .desk :global(.stage), .desk :global(.forecast) { order: -4 }
  .desk :global(.inspector) { order: -3 }
  .desk :global(.roster) { order: -2 }
  .desk :global(.work-list) { order: -1 }
}
