.register { --background: var(--card); --spacing: 3px }
h2 { margin: 0 0 0.4rem }
strong { color: var(--tint) }
