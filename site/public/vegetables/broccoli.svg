<svg xmlns="http://www.w3.org/2000/svg" viewBox="0 0 64 64" fill="none" stroke-linecap="round">
  <path d="M25 60c2-10 0-16-8-26h30c-8 10-10 16-8 26z" fill="#9ccb63"/>
  <circle cx="14" cy="28" r="10" fill="#2f6f3e"/>
  <circle cx="50" cy="28" r="10" fill="#2f6f3e"/>
  <circle cx="23" cy="16" r="11" fill="#2f6f3e"/>
  <circle cx="41" cy="16" r="11" fill="#2f6f3e"/>
  <circle cx="25" cy="29" r="10" fill="#43894a"/>
  <circle cx="39" cy="28" r="11" fill="#43894a"/>
  <path d="M20 14h.1M41 12h.1M12 27h.1M26 27h.1M39 25h.1M52 28h.1" stroke="#9ccb63" stroke-width="2.6"/>
</svg>
