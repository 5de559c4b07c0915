<svg xmlns="http://www.w3.org/2000/svg" viewBox="0 0 64 64" fill="none" stroke-linecap="round">
  <g transform="rotate(-19 32 56)">
    <path d="M32 44C16 38 18 10 32 4c14 6 16 34 0 40z" fill="#2f6f3e"/>
    <path d="M32 60V14" stroke="#f2c13d" stroke-width="3.4"/>
    <path d="M32 36l-6-7M32 36l6-7M32 26l-5-6M32 26l5-6" stroke="#f2c13d" stroke-width="1.5"/>
  </g>
  <g transform="rotate(19 32 56)">
    <path d="M32 44C16 38 18 10 32 4c14 6 16 34 0 40z" fill="#5a9e46"/>
    <path d="M32 60V14" stroke="#d93a56" stroke-width="3.4"/>
    <path d="M32 36l-6-7M32 36l6-7M32 26l-5-6M32 26l5-6" stroke="#d93a56" stroke-width="1.5"/>
  </g>
</svg>
