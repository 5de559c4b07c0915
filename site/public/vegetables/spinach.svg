<svg xmlns="http://www.w3.org/2000/svg" viewBox="0 0 64 64" fill="none" stroke-linecap="round">
  <g transform="rotate(-32 32 54)">
    <path d="M32 40C18 36 21 14 32 8c11 6 14 28 0 32z" fill="#2f6f3e"/>
    <path d="M32 58V18" stroke="#9ccb63" stroke-width="2"/>
  </g>
  <g transform="rotate(32 32 54)">
    <path d="M32 40C18 36 21 14 32 8c11 6 14 28 0 32z" fill="#2f6f3e"/>
    <path d="M32 58V18" stroke="#9ccb63" stroke-width="2"/>
  </g>
  <g transform="rotate(0 32 54)">
    <path d="M32 40C18 36 21 14 32 8c11 6 14 28 0 32z" fill="#43894a"/>
    <path d="M32 58V18" stroke="#9ccb63" stroke-width="2"/>
  </g>
</svg>
