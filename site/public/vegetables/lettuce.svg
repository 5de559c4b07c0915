<svg xmlns="http://www.w3.org/2000/svg" viewBox="0 0 64 64" fill="none" stroke-linecap="round">
  <circle cx="16" cy="28" r="11" fill="#5a9e46"/>
  <circle cx="26" cy="18" r="11" fill="#5a9e46"/>
  <circle cx="40" cy="18" r="11" fill="#5a9e46"/>
  <circle cx="49" cy="29" r="11" fill="#5a9e46"/>
  <circle cx="32" cy="30" r="15" fill="#c5e287"/>
  <path d="M6 30c14-4 28 8 28 27C18 58 6 48 6 30z" fill="#9ccb63"/>
  <path d="M58 30c-14-4-28 8-28 27 16 1 28-9 28-27z" fill="#7fb954"/>
  <path d="M33 55c4-8 9-14 17-18M26 51c-3-6-7-11-13-14" stroke="#d9ecb4" stroke-width="2"/>
</svg>
