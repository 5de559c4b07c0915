<svg xmlns="http://www.w3.org/2000/svg" viewBox="0 0 64 64" fill="none" stroke-linecap="round">
  <g transform="rotate(20 32 32)">
    <ellipse cx="32" cy="27" rx="11" ry="25" fill="#f5cd3d"/>
    <path d="M28 6v40M36 6v40M25 13h14M23 21h18M23 29h18M24 37h16" stroke="#dba51f" stroke-width="1.3"/>
    <path d="M13 24c14 6 22 20 21 38-16 0-16-20-21-38z" fill="#5a9e46"/>
    <path d="M51 24c-14 6-22 20-21 38 16 0 16-20 21-38z" fill="#7fb954"/>
  </g>
</svg>
