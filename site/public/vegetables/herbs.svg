<svg xmlns="http://www.w3.org/2000/svg" viewBox="0 0 64 64" fill="none" stroke-linecap="round">
  <path d="M32 61V20" stroke="#2f6f3e" stroke-width="2.5"/>
  <g transform="translate(32 52) rotate(-65) scale(1.2)">
    <path d="M0 0c-9-5-8-17 0-23 8 6 9 18 0 23z" fill="#2f6f3e"/>
    <path d="M0 0v-15" stroke="#d9ecb4" stroke-width="1.2"/>
  </g>
  <g transform="translate(32 52) rotate(65) scale(1.2)">
    <path d="M0 0c-9-5-8-17 0-23 8 6 9 18 0 23z" fill="#2f6f3e"/>
    <path d="M0 0v-15" stroke="#d9ecb4" stroke-width="1.2"/>
  </g>
  <g transform="translate(32 35) rotate(-55)">
    <path d="M0 0c-9-5-8-17 0-23 8 6 9 18 0 23z" fill="#5a9e46"/>
    <path d="M0 0v-15" stroke="#d9ecb4" stroke-width="1.2"/>
  </g>
  <g transform="translate(32 35) rotate(55)">
    <path d="M0 0c-9-5-8-17 0-23 8 6 9 18 0 23z" fill="#5a9e46"/>
    <path d="M0 0v-15" stroke="#d9ecb4" stroke-width="1.2"/>
  </g>
  <g transform="translate(32 25)">
    <path d="M0 0c-9-5-8-17 0-23 8 6 9 18 0 23z" fill="#7fb954"/>
    <path d="M0 0v-15" stroke="#d9ecb4" stroke-width="1.2"/>
  </g>
</svg>
