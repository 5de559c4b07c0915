<svg xmlns="http://www.w3.org/2000/svg" viewBox="0 0 64 64" fill="none" stroke-linecap="round">
  <g transform="rotate(30 32 32)">
    <path d="M23 16c0-10 18-10 18 0 0 12 8 18 8 30 0 22-34 22-34 0 0-12 8-18 8-30z" fill="#5f3583"/>
    <path d="M21 47c0-5 1-8 3-12" stroke="#9d76bf" stroke-width="3"/>
    <path d="M21 20c0-18 22-18 22 0l-7-4-4 6-4-6z" fill="#5a9e46"/>
    <path d="M32 8V1" stroke="#5a9e46" stroke-width="4"/>
  </g>
</svg>
