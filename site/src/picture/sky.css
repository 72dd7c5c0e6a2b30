.heavens { opacity: var(--clear-sky); transition: opacity 1.5s }
.stars { stroke: white; stroke-width: 2.4; stroke-linecap: round; opacity: var(--starlight); transition: opacity 2s }
.sun { fill: #fff3c2; stroke: #fff3c255; stroke-width: 28 }
.moon { fill: #f6f1da }

.rain, .spray { pointer-events: none; stroke-linecap: round }
.rain { stroke: #e6f3ff; stroke-width: 1.6; opacity: 0.65 }
.spray { stroke: white; stroke-width: var(--spray-size); opacity: 0 }

@media (prefers-reduced-motion: no-preference) {
  .rain { animation: fall 0.35s linear infinite }
  .spray { animation: blow 2.7s ease-out infinite }
}

@keyframes fall { to { translate: -39px 140px } }

@keyframes blow {
  from { translate: 0 490px; opacity: 0 }
  20% { opacity: 0.75 }
  to { translate: var(--spray-reach); opacity: 0 }
}
