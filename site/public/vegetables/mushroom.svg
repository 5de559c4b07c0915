<svg xmlns="http://www.w3.org/2000/svg" viewBox="0 0 64 64" fill="none" stroke-linecap="round">
  <path d="M25 32h14l3 21c0 8-20 8-20 0z" fill="#e8dcc8"/>
  <path d="M5 33C5 0 59 0 59 33c0 7-54 7-54 0z" fill="#a9744a"/>
  <path d="M14 26c1-5 5-9 10-11" stroke="#d3a87f" stroke-width="3"/>
</svg>
