<svg xmlns="http://www.w3.org/2000/svg" viewBox="0 0 64 64" fill="none" stroke-linecap="round">
  <circle cx="32" cy="33" r="24" fill="#6d3a86"/>
  <circle cx="32" cy="29" r="18" fill="#a571bd"/>
  <path d="M7 24c18 0 30 14 29 34C16 60 4 44 7 24z" fill="#8850a3"/>
  <path d="M57 24c-16 0-28 14-27 34 18 2 30-14 27-34z" fill="#784393"/>
  <path d="M33 55c4-10 10-18 18-24M26 50c-2-8-7-15-13-19M32 30V17" stroke="#d5b6e3" stroke-width="1.6"/>
</svg>
