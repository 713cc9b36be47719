<svg xmlns="http://www.w3.org/2000/svg" viewBox="0 0 32 32">
  <rect width="32" height="32" rx="7" fill="#00603b"/>
  <path d="M7 16h10" stroke="#f6e7b4" stroke-width="4"/>
  <path d="M23 16h6" stroke="#f6e7b4" stroke-width="4" stroke-dasharray="2"/>
  <circle cx="7" cy="16" r="4" fill="#fff"/>
  <circle cx="17" cy="16" r="4" fill="#fff"/>
</svg>
