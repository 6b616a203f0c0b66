<svg xmlns="http://www.w3.org/2000/svg" viewBox="0 0 32 32">
  <rect x="1" y="6" width="30" height="21" rx="2" fill="#fbf3e1" stroke="#a58a5c"/>
  <path d="M2 7l14 11L30 7" fill="none" stroke="#a58a5c"/>
  <circle cx="16" cy="18" r="4.5" fill="#bd1f33"/>
</svg>
