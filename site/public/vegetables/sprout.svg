<svg xmlns="http://www.w3.org/2000/svg" viewBox="0 0 64 64" fill="none" stroke-linecap="round">
  <path d="M32 54V30" stroke="#2f6f3e" stroke-width="3.5"/>
  <path d="M32 36C16 38 7 28 7 16c16-2 25 6 25 20z" fill="#9ccb63"/>
  <path d="M32 30c0-16 10-23 26-22 0 14-10 24-26 22z" fill="#5a9e46"/>
  <path d="M12 60c4-13 36-13 40 0z" fill="#8d6033"/>
</svg>
