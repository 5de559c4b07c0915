<svg xmlns="http://www.w3.org/2000/svg" viewBox="0 0 64 64" fill="none" stroke-linecap="round">
  <g transform="rotate(-35 32 32)">
    <path d="M0 33c8-2 12-14 30-14 16 0 24 9 34 12-8 4-16 15-33 15C16 46 9 36 0 33z" fill="#b85a47"/>
    <path d="M20 27v4M33 36v4M43 27v4" stroke="#87392d" stroke-width="2"/>
  </g>
</svg>
