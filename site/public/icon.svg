<svg xmlns="http://www.w3.org/2000/svg" viewBox="0 0 32 32">
  <circle cx="16" cy="16" r="16" fill="#12513a"/>
  <circle cx="16" cy="16" r="13.5" fill="none" stroke="#e8c170" stroke-width="5" pathLength="12" stroke-dasharray="1"/>
  <path d="M16 9v7l5 3" fill="none" stroke="#f6f0df" stroke-width="2.5" stroke-linecap="round"/>
</svg>
