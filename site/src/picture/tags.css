g { cursor: pointer }
rect { fill: var(--tint); stroke: #14232b; stroke-width: 1.5 }
text { fill: #0b161c; font: 700 15px var(--font-sans); text-anchor: middle }
.gain-tag rect { fill: #14232b; stroke: white }
.gain-tag text { fill: white }
.list-mark circle { fill: #fffaf0; stroke: #14232b; stroke-width: 1.5 }
.list-mark text { font-size: 17px; letter-spacing: -1px }
