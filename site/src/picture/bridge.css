.gusset { fill: #24404a; stroke: #14232b; stroke-width: 1.5; pointer-events: none }
.rivets { stroke: #9db8bd; stroke-width: 2.6; stroke-linecap: round; stroke-dasharray: 0 1 }

.member { cursor: pointer; outline: none }
.halo { fill: transparent; transition: fill 0.12s }
.member:hover .halo { fill: #ffffff77 }
.member[aria-pressed="true"] .halo { fill: #fff; stroke: #14232b; stroke-width: 2 }
.member:focus-visible .halo { fill: #fff; stroke: #14232b; stroke-width: 3; stroke-dasharray: 6 4 }

/* A selected gap still has to look like a gap. */
.member.missing .halo { fill-opacity: 0.25 }
