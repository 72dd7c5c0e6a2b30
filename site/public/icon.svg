<svg xmlns="http://www.w3.org/2000/svg" viewBox="0 0 32 32">
  <rect width="32" height="32" rx="6" fill="#0f1c24"/>
  <g fill="none" stroke-width="3" stroke-linejoin="round" stroke-linecap="round">
    <path d="M16 23H4l6-13 6 13M10 10h12" stroke="#2fa58d"/>
    <path d="M16 23h12l-6-13Z" stroke="#ef8f3c"/>
  </g>
</svg>
