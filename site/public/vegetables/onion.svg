<svg xmlns="http://www.w3.org/2000/svg" viewBox="0 0 64 64" fill="none" stroke-linecap="round">
  <path d="M28 57l-2 4M32 57v5M36 57l2 4" stroke="#b08a55" stroke-width="2"/>
  <path d="M28 4l4 3 4-3c-1 15 18 16 18 34 0 12-10 20-22 20s-22-8-22-20c0-18 19-19 18-34z" fill="#dea04a"/>
  <path d="M30 16c-12 14-14 30-3 40M34 16c12 14 14 30 3 40M32 22v32" stroke="#b9772c" stroke-width="1.6"/>
</svg>
