<svg xmlns="http://www.w3.org/2000/svg" viewBox="0 0 64 64" fill="none" stroke-linecap="round">
  <g transform="rotate(20 32 32)">
    <circle cx="32" cy="10" r="8" fill="#2f6f3e"/>
    <circle cx="22" cy="15" r="8" fill="#2f6f3e"/>
    <circle cx="42" cy="15" r="8" fill="#2f6f3e"/>
    <circle cx="18" cy="26" r="8" fill="#2f6f3e"/>
    <circle cx="46" cy="26" r="8" fill="#2f6f3e"/>
    <circle cx="21" cy="36" r="7" fill="#2f6f3e"/>
    <circle cx="43" cy="36" r="7" fill="#2f6f3e"/>
    <circle cx="27" cy="43" r="6" fill="#2f6f3e"/>
    <circle cx="37" cy="43" r="6" fill="#2f6f3e"/>
    <circle cx="32" cy="27" r="14" fill="#2f6f3e"/>
    <path d="M32 62V14" stroke="#9ccb63" stroke-width="3.2"/>
    <path d="M32 42l-9-7M32 42l9-7M32 32l-12-8M32 32l12-8M32 22l-7-6M32 22l7-6" stroke="#9ccb63" stroke-width="1.6"/>
  </g>
</svg>
