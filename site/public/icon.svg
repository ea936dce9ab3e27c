<svg xmlns="http://www.w3.org/2000/svg" viewBox="0 0 32 32">
  <rect width="32" height="32" rx="6" fill="#26222b"/>
  <path d="M11 3v26M21 3v26M11 9h10M11 16h10M11 23h10" transform="rotate(14 16 16)" stroke="#f5b91e" stroke-width="2.6" stroke-linecap="round"/>
</svg>
