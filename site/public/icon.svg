<svg xmlns="http://www.w3.org/2000/svg" viewBox="-50 -50 100 100">
  <rect x="-50" y="-50" width="100" height="100" rx="20" fill="#153444"/>
  <g transform="rotate(-38)">
    <path fill="#ff8562" d="M-32-5Q10-36 50 0Q10 36-32 5L-50 18V-18Z"/>
    <circle cx="32" cy="-3" r="4" fill="#153444"/>
  </g>
</svg>
