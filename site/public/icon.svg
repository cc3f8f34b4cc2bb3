<svg xmlns="http://www.w3.org/2000/svg" viewBox="0 0 16 16">
  <rect x="1" y="1" width="4" height="6" rx="1" fill="#c98a0b"/>
  <rect x="6" y="3" width="4" height="9" rx="1" fill="#2a8075"/>
  <rect x="11" y="9" width="4" height="6" rx="1" fill="#b5ad9d"/>
</svg>
