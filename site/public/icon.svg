<svg xmlns="http://www.w3.org/2000/svg" viewBox="0 0 32 32" fill="#1c1a26">
  <rect width="32" height="32" rx="7" fill="#ffc845"/>
  <circle cx="8" cy="24" r="3.3"/>
  <circle cx="16" cy="16" r="3.3"/>
  <circle cx="24" cy="8" r="3.3"/>
</svg>
