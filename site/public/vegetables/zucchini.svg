<svg xmlns="http://www.w3.org/2000/svg" viewBox="0 0 64 64" fill="none" stroke-linecap="round">
  <g transform="rotate(48 32 32)">
    <path d="M32 6v-7" stroke="#8a9a4a" stroke-width="6"/>
    <path d="M25 10c0-9 14-9 14 0 0 16 4 28 4 44 0 16-22 16-22 0 0-16 4-28 4-44z" fill="#2f6f3e"/>
    <path d="M30 12c0 16-3 28-3 44M35 14c0 14 2 26 2 42" stroke="#5a9e46" stroke-width="1.8"/>
  </g>
</svg>
