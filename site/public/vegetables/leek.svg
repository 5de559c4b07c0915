<svg xmlns="http://www.w3.org/2000/svg" viewBox="0 0 64 64" fill="none" stroke-linecap="round">
  <g transform="rotate(35 32 32)">
    <path d="M26 32 15 4l9-3 8 22 8-22 9 3-11 28z" fill="#2f6f3e"/>
    <path d="M27-2h10l1 36H26z" fill="#5a9e46"/>
    <path d="M26 30h12v12H26z" fill="#9ccb63"/>
    <path d="M26 40h12v17c0 7-12 7-12 0z" fill="#e6ebc8"/>
    <path d="M29 62l-2 4M32 62v5M35 62l2 4" stroke="#b08a55" stroke-width="1.5"/>
  </g>
</svg>
