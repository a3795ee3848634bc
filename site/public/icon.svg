<svg xmlns="http://www.w3.org/2000/svg" viewBox="-32 -32 64 64">
  <rect x="-32" y="-32" width="64" height="64" rx="14" fill="#32163c"/>
  <g transform="rotate(40)">
    <path d="M0 4V28" stroke="#fdf3df" stroke-width="5" stroke-linecap="round"/>
    <path d="M-3 8C-6-2-15-10-5-29H5C15-10 6-2 3 8Z" fill="#ffc247"/>
  </g>
</svg>
