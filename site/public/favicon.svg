<svg xmlns="http://www.w3.org/2000/svg" viewBox="0 0 32 32">
  <rect width="32" height="32" rx="6" fill="#2d5b61"/>
  <rect x="5" y="4" width="22" height="24" rx="2" fill="#fbf8ee"/>
  <path d="M8 10h4M8 16h4M8 22h4" stroke="#1f7a45" stroke-width="4"/>
  <path d="M14 10h10M14 16h8M14 22h10" stroke="#27241f" stroke-width="2"/>
</svg>
