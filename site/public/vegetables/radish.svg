<svg xmlns="http://www.w3.org/2000/svg" viewBox="0 0 64 64" fill="none" stroke-linecap="round">
  <g transform="rotate(-34 32 32)">
    <path d="M32 24c-8-5-7-16 0-21 7 5 8 16 0 21z" fill="#2f6f3e"/>
    <path d="M32 32V10" stroke="#9ccb63" stroke-width="2"/>
  </g>
  <g transform="rotate(34 32 32)">
    <path d="M32 24c-8-5-7-16 0-21 7 5 8 16 0 21z" fill="#2f6f3e"/>
    <path d="M32 32V10" stroke="#9ccb63" stroke-width="2"/>
  </g>
  <g transform="rotate(0 32 32)">
    <path d="M32 24c-8-5-7-16 0-21 7 5 8 16 0 21z" fill="#5a9e46"/>
    <path d="M32 32V10" stroke="#9ccb63" stroke-width="2"/>
  </g>
  <path d="M32 29c10 0 16 6 16 13 0 8-9 12-13 15l-3 6-3-6c-4-3-13-7-13-15 0-7 6-13 16-13z" fill="#e2445c"/>
  <path d="M19 49c8-3 18-3 26 0-3 4-7 6-10 8l-3 6-3-6c-3-2-7-4-10-8z" fill="#f0e2d6"/>
  <path d="M22 41c0-3 2-6 5-7" stroke="#f59aa7" stroke-width="2.5"/>
</svg>
