.cradle, .barge { pointer-events: none; stroke: #14232b; stroke-width: 1.2; stroke-linejoin: round }
.hull { fill: #26343d }
.waterline { stroke: #d8322f; stroke-width: 4 }
.ropes { fill: none; stroke: #f7efd8; stroke-width: 1.8; opacity: 0 }
.aloft .ropes { opacity: 1 }
.plank { fill: #c99a5b }
.overalls { fill: var(--crew) }
.sleeve { stroke: var(--crew); stroke-width: 3.5; stroke-linecap: round }
.face { fill: #f0c29b }
.tool { fill: #f7efd8 }
.arm { transform-origin: 0 -17px }

@media (prefers-reduced-motion: no-preference) {
  .cradle { transition: translate 0.7s ease-in-out }
  .working .arm { animation: stroke 0.45s ease-in-out infinite alternate }
  .working.riveters .arm { animation-duration: 0.16s }
}

@keyframes stroke { from { rotate: -25deg } to { rotate: 20deg } }
