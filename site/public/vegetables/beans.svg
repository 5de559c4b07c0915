<svg xmlns="http://www.w3.org/2000/svg" viewBox="0 0 64 64" fill="none" stroke-linecap="round">
  <path d="M12 10c-2 20 6 36 22 46" stroke="#2f6f3e" stroke-width="6.5"/>
  <path d="M26 7c-2 20 4 36 20 47" stroke="#5a9e46" stroke-width="6.5"/>
  <path d="M40 8c-2 16 3 30 16 39" stroke="#7fb954" stroke-width="6.5"/>
  <path d="M12 10l1-6M26 7l1-5M40 8l1-6" stroke="#2f6f3e" stroke-width="2"/>
</svg>
