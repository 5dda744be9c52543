<svg xmlns="http://www.w3.org/2000/svg" viewBox="0 0 32 32">
  <rect width="32" height="32" rx="7" fill="#1f2a37"/>
  <rect x="5" y="7" width="11" height="5" rx="1.5" fill="#f4743b"/>
  <rect x="16" y="13.5" width="11" height="5" rx="1.5" fill="#f4743b"/>
  <rect x="8" y="20" width="19" height="5" rx="1.5" fill="#5aa9dd" opacity=".35"/>
  <rect x="8" y="20" width="10" height="5" rx="1.5" fill="#5aa9dd"/>
</svg>
