<svg xmlns="http://www.w3.org/2000/svg" viewBox="0 0 32 32" stroke="#e6d6b0" stroke-width="1.6">
  <path d="M5 31V20A22 22 0 0 1 16 1A22 22 0 0 1 27 20V31z" fill="#2559c9"/>
  <circle cx="16" cy="12" r="6" fill="#bd1f35"/>
  <path d="M16 18V31"/>
</svg>
