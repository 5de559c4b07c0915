<svg xmlns="http://www.w3.org/2000/svg" viewBox="0 0 64 64" fill="none" stroke-linecap="round">
  <g transform="rotate(38 32 32)">
    <path d="M32 18V2M32 18 24 5M32 18l8-13" stroke="#5a9e46" stroke-width="4.5"/>
    <path d="M22 21c0-8 20-8 20 0 0 12-6 32-8 41-1 3-3 3-4 0-2-9-8-29-8-41z" fill="#f08a2c"/>
    <path d="M24 27h7M39 35h-6M27 44h5" stroke="#c9661a" stroke-width="2"/>
  </g>
</svg>
