<svg xmlns="http://www.w3.org/2000/svg" viewBox="0 0 64 64">
  <rect width="64" height="64" rx="14" fill="#6b4a94"/>
  <g fill="#e4e0ea"><circle cx="32" cy="13" r="9"/><circle cx="32" cy="35" r="21"/></g>
  <path d="M13 38q13-4 19-13q6 9 19 13a19 19 0 0 1-38 0z" fill="#d9a06f"/>
  <g fill="none" stroke="#3a2440" stroke-width="2.5" stroke-linecap="round">
    <circle cx="24" cy="40" r="6"/><circle cx="40" cy="40" r="6"/><path d="M30 39h4M27 50q5 4 10 0"/>
  </g>
</svg>
