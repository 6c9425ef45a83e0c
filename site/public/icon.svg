<svg xmlns="http://www.w3.org/2000/svg" viewBox="0 0 32 32">
  <rect x="1" y="1" width="14" height="14" rx="4" fill="#4338ca"/>
  <rect x="17" y="1" width="14" height="14" rx="4" fill="#2cc5bb"/>
  <rect x="1" y="17" width="14" height="14" rx="4" fill="#fbc540"/>
  <rect x="17" y="17" width="14" height="14" rx="4" fill="#f68fb0"/>
</svg>
