.register { --spacing: 3px; background: none }
h2 { margin: 0 0 0.4rem; text-wrap: wrap }
strong { color: var(--tint) }
