<svg xmlns="http://www.w3.org/2000/svg" viewBox="0 0 32 32">
  <rect x="1" y="4" width="30" height="24" rx="6" fill="#b3332b" stroke="#cfd4d6" stroke-width="2"/>
  <path d="M9 11h0M23 11h0M9 21h0M23 21h0" stroke="#f0cd72" stroke-width="6" stroke-linecap="round"/>
</svg>
