stop, path, rect { transition: fill 2s, stop-color 2s }

.sky-top { stop-color: var(--sky-top) }
.sky-low { stop-color: var(--sky-low) }
.cloud { fill: var(--cloud) }
.far-hills { fill: color-mix(in srgb, var(--land) 35%, var(--sky-low)) }
.near-hills { fill: color-mix(in srgb, var(--land) 62%, var(--sky-low)) }
.far-sea { fill: color-mix(in srgb, var(--sea) 35%, color-mix(in srgb, var(--sky-top) 60%, var(--sky-low))) }
.glints { stroke: var(--cloud); stroke-width: 2; stroke-linecap: round; opacity: 0.5 }
.tower { fill: var(--cloud) }
.lamp { fill: #ffe08a }

.stone { fill: var(--stone); stroke: #1b2a3366; stroke-width: 1.5 }
.courses { fill: none; stroke: #1b2a3340; stroke-width: 1.5 }

.wave { stroke: #ffffff55; stroke-width: 2 }
.wave.back { fill: color-mix(in srgb, var(--sea) 76%, var(--sky-low)) }
.wave.middle { fill: var(--sea); translate: 35px }
.wave.front { fill: color-mix(in srgb, var(--sea) 72%, #04141f); translate: -30px }

@media (prefers-reduced-motion: no-preference) {
  .clouds { animation: drift 50s ease-in-out infinite alternate }
  .wave.back { animation: drift 9s linear infinite }
  .wave.middle { animation: drift 7s linear infinite reverse }
  .wave.front { animation: drift 5s linear infinite }
}

@keyframes drift { to { transform: translateX(100px) } }
