.departures { display: grid; grid-template-columns: repeat(4, minmax(0, 1fr)); gap: 0.75rem; margin: 0; padding: 0; list-style: none }
li { margin: 0; padding: 0.6rem 0.8rem }
p { display: flex; justify-content: space-between; align-items: baseline; margin: 0 0 0.2rem }
strong { font: 700 1rem var(--font-heading) }
small, .tonnes { color: var(--muted-foreground) }
.held { border-color: var(--tint); background: #3a1f2a }
.held .verdict { color: #ffa3ad }

@media (width < 52rem) or (62rem <= width < 74rem) {
  .departures { grid-template-columns: repeat(2, minmax(0, 1fr)) }
}
