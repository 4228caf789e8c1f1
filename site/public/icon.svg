<svg xmlns="http://www.w3.org/2000/svg" viewBox="0 0 32 32">
  <rect width="32" height="32" rx="7" fill="#2b1a15"/>
  <path d="M3 16q6.5-11 13 0t13 0q-6.5-11-13 0t-13 0" fill="#7fe3d255" stroke="#7fe3d2" stroke-width="1.5"/>
  <circle cx="16" cy="16" r="2.6" fill="#f4efe2"/>
</svg>
