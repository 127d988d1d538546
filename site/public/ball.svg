<svg xmlns="http://www.w3.org/2000/svg" viewBox="0 0 32 32">
  <circle cx="16" cy="16" r="15" fill="#f08330"/>
  <path d="M1 16h30M16 1v30M5.4 5.4c6 5 6 16.2 0 21.2M26.6 5.4c-6 5-6 16.2 0 21.2" fill="none" stroke="#151b2b" stroke-width="1.6"/>
</svg>
