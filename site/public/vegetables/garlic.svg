<svg xmlns="http://www.w3.org/2000/svg" viewBox="0 0 64 64" fill="none" stroke-linecap="round">
  <path d="M29 5h6c0 16 21 17 21 35 0 12-10 17-24 17S8 52 8 40c0-18 21-19 21-35z" fill="#e8dcc8"/>
  <path d="M32 16c10 14 14 34 0 41-14-7-10-27 0-41z" fill="#f7f0e3"/>
  <path d="M27 22c-11 10-14 24-5 33M37 22c11 10 14 24 5 33" stroke="#bfa3b4" stroke-width="1.6"/>
  <path d="M28 58l-1 3M32 58v3M36 58l1 3" stroke="#b08a55" stroke-width="2"/>
</svg>
