<svg xmlns="http://www.w3.org/2000/svg" viewBox="0 0 32 32">
  <rect width="32" height="32" rx="8" fill="#392568"/>
  <path d="M4 18h5l4-11 5 18 3-7h3" fill="none" stroke="#5fe3ff" stroke-width="3" stroke-linecap="round" stroke-linejoin="round"/>
  <circle cx="25" cy="18" r="4" fill="#ffe680"/>
</svg>
