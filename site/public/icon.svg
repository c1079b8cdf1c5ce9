<svg xmlns="http://www.w3.org/2000/svg" viewBox="0 0 32 32">
  <rect width="32" height="32" rx="7" fill="#2b4568"/>
  <g fill="none" stroke-width="4.5" stroke-linecap="round" stroke-linejoin="round">
    <path d="M9 16l7 9 7-9" stroke="#d9603b"/>
    <path d="M9 7l7 9 7-9" stroke="#f4eddf"/>
  </g>
</svg>
