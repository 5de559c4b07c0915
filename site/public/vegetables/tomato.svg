<svg xmlns="http://www.w3.org/2000/svg" viewBox="0 0 64 64" fill="none" stroke-linecap="round">
  <ellipse cx="32" cy="37" rx="25" ry="21" fill="#e5452f"/>
  <path d="M14 35c0-4 2-8 6-10" stroke="#f79a86" stroke-width="3"/>
  <path d="M32 14l11-2-5 6 9 5-11 0-4 8-4-8H17l9-5-5-6z" fill="#5a9e46"/>
  <path d="M32 18c0-5 1-8 4-10" stroke="#2f6f3e" stroke-width="3.5"/>
</svg>
