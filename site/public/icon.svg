<svg xmlns="http://www.w3.org/2000/svg" viewBox="0 0 32 32">
  <rect x="2" y="3" width="13" height="26" rx="4" fill="#d9572b"/>
  <rect x="17" y="13" width="13" height="16" rx="4" fill="#1d8a84"/>
</svg>
