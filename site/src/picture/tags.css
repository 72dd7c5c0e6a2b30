/* The heights of the text come from spots.stet. */
g { cursor: pointer }
rect { fill: var(--tint); stroke: #14232b; stroke-width: 1.5 }
text { fill: #0b161c; font: 700 var(--tag-text-height) var(--font-sans); text-anchor: middle }
.gain-tag rect { fill: #14232b; stroke: white }
.gain-tag text { fill: white }
.list-mark circle { fill: #fffaf0; stroke: #14232b; stroke-width: 1.5 }
.list-mark text { font-size: var(--mark-text-height); letter-spacing: -1px }
