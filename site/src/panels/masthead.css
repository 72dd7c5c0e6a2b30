.masthead { display: flex; flex-wrap: wrap; align-items: center; justify-content: space-between; gap: 0.5rem 1rem }
h1 { font-size: 1.6rem; line-height: 1.1 }
h1 span { color: #ef8f3c }
hgroup p { margin: 0 }

dl { display: flex; gap: clamp(1rem, 6vw - 3rem, 2rem); margin: 0 }
dl div { display: block }
dd { margin: 0; font: 700 1.6rem/1.1 var(--font-heading); font-variant-numeric: tabular-nums lining-nums }
.play { min-width: 6.5rem }

@media (width < 40rem) {
  .row { --gap: 0.25rem; --spacing: 3px; font-size: 0.8rem }
  .play { min-width: 5.5rem }
}
