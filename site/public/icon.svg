<svg xmlns="http://www.w3.org/2000/svg" viewBox="0 0 32 32" fill="none" stroke-width="3">
  <rect width="32" height="32" rx="7" fill="#13112a"/>
  <circle cx="19" cy="16" r="8" stroke="#5ccbe0"/>
  <circle cx="13" cy="16" r="8" stroke="#f5c04a"/>
</svg>
