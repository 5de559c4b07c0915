<svg xmlns="http://www.w3.org/2000/svg" viewBox="0 0 64 64" fill="none" stroke-linecap="round">
  <path d="M32 18c0-5 1-8 5-10" stroke="#6c7a35" stroke-width="5"/>
  <ellipse cx="19" cy="37" rx="15" ry="19" fill="#df7420"/>
  <ellipse cx="45" cy="37" rx="15" ry="19" fill="#df7420"/>
  <ellipse cx="32" cy="37" rx="14" ry="21" fill="#f4932f"/>
  <path d="M32 21v32" stroke="#df7420" stroke-width="1.6"/>
</svg>
