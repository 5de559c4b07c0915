<svg xmlns="http://www.w3.org/2000/svg" viewBox="0 0 64 64" fill="none" stroke-linecap="round">
  <g transform="rotate(-32 32 32)">
    <path d="M1 28c16-8 46-8 62 0-6 22-54 22-62 0z" fill="#5a9e46"/>
    <path d="M6 29c14-5 38-5 52 0-10 14-42 14-52 0z" fill="#2f6f3e"/>
    <circle cx="16" cy="32" r="5.4" fill="#b5dc70"/>
    <circle cx="27" cy="32" r="5.4" fill="#b5dc70"/>
    <circle cx="38" cy="32" r="5.4" fill="#b5dc70"/>
    <circle cx="49" cy="32" r="5.4" fill="#b5dc70"/>
  </g>
</svg>
