<svg xmlns="http://www.w3.org/2000/svg" viewBox="0 0 32 32">
  <rect width="32" height="32" rx="7" fill="#1b2740"/>
  <path d="M3 16C3 2 10 13 16 13S29 2 29 16 22 19 16 19 3 30 3 16" fill="#faebcb"/>
</svg>
