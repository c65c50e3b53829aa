<svg xmlns="http://www.w3.org/2000/svg" viewBox="0 0 32 32">
  <rect width="32" height="32" rx="6" fill="#0c141c"/>
  <path d="M5 7h9M5 13h16M5 25h12" stroke="#3fdcf0" stroke-width="4"/>
  <path d="M5 19h22" stroke="#ffb938" stroke-width="4"/>
</svg>
