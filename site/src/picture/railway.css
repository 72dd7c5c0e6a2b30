.local { --livery: #8d2f3f }
.express { --livery: #28508f }
.goods { --livery: #80684a }
.coal { --livery: #5b6470 }

.iron { fill: #161d23 }
.boiler { fill: color-mix(in srgb, var(--livery) 60%, #10161b) }
.body { fill: var(--livery) }
.roof { fill: #d9d6cb }
.brass { fill: #e0b14d }
.window { fill: #ffe9a8 }
.planks { fill: none; stroke: #161d2388; stroke-width: 1.5 }
.wheel { fill: #161d23; stroke: #97a3aa; stroke-width: 1.2 }
.steam { fill: white; opacity: 0; transform-box: fill-box; transform-origin: center }

.mast { fill: #f4f0e2; stroke: #14232b; stroke-width: 1.2 }
.arm { transition: rotate 0.5s }
.blade { fill: #d8322f }
.stripe { fill: white }
.light { fill: #ff4a3d; stroke: #14232b; stroke-width: 3 }
.clear .arm { rotate: 45deg }
.clear .light { fill: #57f08f }

@media (prefers-reduced-motion: no-preference) {
  .steam { animation: puff 1.5s ease-out infinite }
}

@keyframes puff {
  from { opacity: 0.9; transform: scale(0.6) }
  to { opacity: 0; transform: translate(-70px, -42px) scale(2.6) }
}
