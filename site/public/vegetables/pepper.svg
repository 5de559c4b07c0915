<svg xmlns="http://www.w3.org/2000/svg" viewBox="0 0 64 64" fill="none" stroke-linecap="round">
  <path d="M32 18c0-6 2-10 7-11" stroke="#2f6f3e" stroke-width="4.5"/>
  <path d="M32 18c10-7 23-2 22 12-1 12-3 28-13 28-4 0-6-2-9-2s-5 2-9 2c-10 0-12-16-13-28-1-14 12-19 22-12z" fill="#f3b72b"/>
  <path d="M25 24c-3 10-2 22 1 29M39 24c3 10 2 22-1 29" stroke="#d6921a" stroke-width="2"/>
  <ellipse cx="32" cy="18" rx="8" ry="3" fill="#5a9e46"/>
</svg>
