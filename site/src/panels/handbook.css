.handbook { width: min(48rem, 100vw - 2rem); max-width: none }
h2 { font: 700 1.4rem var(--font-heading); outline: none }
h3 { margin: 0 0 0.2rem; font: 700 1rem var(--font-heading); color: var(--primary-text) }
p { margin: 0 }
.chapters { display: grid; grid-template-columns: repeat(auto-fit, minmax(16rem, 1fr)); gap: 1rem 2rem; margin-block: 1rem }
.wide { grid-column: 1 / -1 }
.keys { display: block; columns: 16rem; column-gap: 2rem }
