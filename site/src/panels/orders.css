.orders { display: grid; gap: 0.55rem }
.coats { display: grid; grid-template-columns: repeat(3, minmax(0, 1fr)); gap: 0.35rem }
button { width: 100%; padding-inline: 0.25rem }
p { margin: 0.2rem 0 0; font-size: 0.8rem; text-align: center }
