.lenses { display: flex; flex-wrap: wrap; align-items: center; justify-content: space-between; gap: 0 1rem; padding-inline: 0.9rem }
.lenses :global([role="tablist"]) { margin: 0; border: 0; box-shadow: none }
ul { display: flex; flex-wrap: wrap; gap: 0.1rem 0.6rem; margin: 0; padding: 0.4rem 0; list-style: none; font-size: 0.78rem; color: var(--muted-foreground) }
li { margin: 0 }
