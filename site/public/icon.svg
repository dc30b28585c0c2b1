<svg xmlns="http://www.w3.org/2000/svg" viewBox="0 0 32 32">
  <rect width="32" height="32" rx="7" fill="#0f2f44"/>
  <g fill="none" stroke-linecap="round">
    <path d="M6 14c10 0 8-6 20-6" stroke="#4cc3b4" stroke-width="5"/>
    <path d="M6 18c10 0 8 0 20 0" stroke="#f0936b" stroke-width="3"/>
    <path d="M6 21c10 0 8 4 20 4" stroke="#f2c14e" stroke-width="1.5"/>
  </g>
</svg>
