<svg xmlns="http://www.w3.org/2000/svg" viewBox="-40 -44 80 80" fill="#ffcb47">
  <rect x="-40" y="-44" width="80" height="80" rx="16" fill="#4d181d"/>
  <circle cy="-24" r="5"/>
  <path d="M -29 16 C -29 -34 29 -34 29 16 Z"/>
  <rect x="-34" y="16" width="68" height="6" rx="3"/>
</svg>
