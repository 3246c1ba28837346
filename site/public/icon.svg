<svg xmlns="http://www.w3.org/2000/svg" viewBox="0 0 32 32">
  <clipPath id="disc"><circle cx="16" cy="16" r="15"/></clipPath>
  <g clip-path="url(#disc)" fill="none" stroke="#1c1a1d" stroke-width="4">
    <rect width="32" height="32" fill="#f1ebdd" stroke="none"/>
    <path d="M4 0q8 8 0 16t0 16M14 0q8 8 0 16t0 16M24 0q8 8 0 16t0 16M34 0q8 8 0 16t0 16"/>
  </g>
  <circle cx="16" cy="16" r="15" fill="none" stroke="#f5a524" stroke-width="2"/>
</svg>
