.forecast { display: flex; margin: 0; padding: 0; overflow: hidden; list-style: none }
li { position: relative; display: grid; flex: 1; justify-items: center; gap: 0.1rem; margin: 0; padding: 0.35rem 0 0.5rem; font-size: 1.1rem; color: var(--muted-foreground) }
li:first-child { box-shadow: inset 0 -3px var(--primary); font-weight: 700 }
p { margin: 0 }
.when { font-size: 0.72rem; font-variant-numeric: tabular-nums }
.weather-shower { background: #2a65a3; color: white }
.weather-gale { background: #775419; color: white }

@media (width < 40rem) {
  li:nth-child(n + 13) { display: none }
}
