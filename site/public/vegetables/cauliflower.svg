<svg xmlns="http://www.w3.org/2000/svg" viewBox="0 0 64 64" fill="none" stroke-linecap="round">
  <circle cx="17" cy="28" r="10" fill="#ebdfc0"/>
  <circle cx="47" cy="28" r="10" fill="#ebdfc0"/>
  <circle cx="25" cy="18" r="10" fill="#ebdfc0"/>
  <circle cx="39" cy="18" r="10" fill="#ebdfc0"/>
  <circle cx="32" cy="32" r="14" fill="#f7efd9"/>
  <path d="M4 30c16 0 28 10 30 27C16 58 6 48 4 30z" fill="#5a9e46"/>
  <path d="M60 30c-16 0-28 10-30 27 18 1 28-9 30-27z" fill="#2f6f3e"/>
  <path d="M33 55l17-16M26 52 14 39" stroke="#9ccb63" stroke-width="2"/>
</svg>
