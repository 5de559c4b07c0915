<svg xmlns="http://www.w3.org/2000/svg" viewBox="0 0 64 64" fill="none" stroke-linecap="round">
  <g transform="rotate(40 32 32)">
    <path d="M22 10c0-13 20-13 20 0v44c0 13-20 13-20 0z" fill="#43894a"/>
    <path d="M28 10v44M36 10v44" stroke="#9ccb63" stroke-width="1.4"/>
  </g>
  <circle cx="47" cy="48" r="13" fill="#2f6f3e"/>
  <circle cx="47" cy="48" r="10.5" fill="#d9ecb4"/>
  <path d="M47 43v1M42 50l1-.5M52 50l-1-.5" stroke="#5a9e46" stroke-width="2"/>
</svg>
