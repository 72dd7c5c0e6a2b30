.outline { fill: none; stroke: var(--ghost); stroke-width: 1; stroke-dasharray: 3 4 }
.steel { fill: color-mix(in srgb, var(--tint, var(--coat)) var(--glow, 100%), #40597c); stroke: #14232b; stroke-width: 1.5 }
.lattice { fill: none; stroke: #14232b; stroke-width: 1.1; opacity: 0.4 }
.spots { fill: #ef8f3c; opacity: var(--blisters, 1) }
.look-rust .dark-spots { opacity: var(--rust-spots, 1) }
.dark-spots { fill: #69280f }
.gloss { stroke: white; stroke-width: 2.5; stroke-linecap: round; stroke-dasharray: 14 26; opacity: 0.85 }

@media (prefers-reduced-motion: no-preference) {
  .gloss { animation: glisten 1.4s linear infinite }
}

@keyframes glisten { to { stroke-dashoffset: -40 } }
