<svg xmlns="http://www.w3.org/2000/svg" viewBox="0 0 32 32">
  <rect width="32" height="32" rx="7" fill="#141638"/>
  <path d="M11 20 6 32h20l-5-12z" fill="#f6c453"/>
  <circle cx="16" cy="13" r="6" fill="#7df2d5"/>
  <ellipse cx="16" cy="17" rx="14" ry="4.5" fill="#d5dcf5"/>
</svg>
