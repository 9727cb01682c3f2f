<svg xmlns="http://www.w3.org/2000/svg" viewBox="0 0 32 32" stroke-width="2.4" stroke-linecap="round">
  <rect width="32" height="32" rx="7" fill="#123f41"/>
  <path d="M9 8v16M13.7 8v16M18.3 8v16M23 8v16" stroke="#f7f3ea"/>
  <path d="M5.5 21l21-10" stroke="#ff8f66"/>
</svg>
