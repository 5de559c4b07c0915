<svg xmlns="http://www.w3.org/2000/svg" viewBox="0 0 64 64" fill="none" stroke-linecap="round">
  <g transform="rotate(-25 32 32)">
    <ellipse cx="38" cy="25" rx="20" ry="14" fill="#b9854c"/>
  </g>
  <g transform="rotate(15 32 32)">
    <ellipse cx="30" cy="43" rx="23" ry="15" fill="#d6a76a"/>
  </g>
  <path d="M17 38h2M29 47h2M38 41l1 1M26 35h1M40 17h2M47 23h1" stroke="#8d6033" stroke-width="2.2"/>
</svg>
