.closure {
  display: grid;
  gap: 0.6rem;
  padding: 1.3rem;
  border-radius: 10px;
  outline: 3px double #9e1f30;
  outline-offset: -9px;
  background: #f5edd6;
  color: #1b2a33;
  text-align: center;
  --primary-text: #9e1f30;
}

h2 { margin: 0; font: 700 1.2rem var(--font-heading); letter-spacing: 0.1em; text-transform: uppercase; color: #9e1f30 }
p { max-width: none; margin: 0 }
.score strong { display: block; font: 700 2.6rem/1.1 var(--font-heading) }
#standing { font-weight: 700 }
.choices { display: grid; grid-template-columns: 1fr 1fr; gap: 0.5rem }
.choices button:not(.primary) { background: #1b2a33; color: white }
