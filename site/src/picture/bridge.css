.gusset { fill: #24404a; stroke: #14232b; stroke-width: 1.5; pointer-events: none }
.rivets { stroke: #9db8bd; stroke-width: 2.6; stroke-linecap: round; stroke-dasharray: 0 1 }
