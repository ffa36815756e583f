<svg xmlns="http://www.w3.org/2000/svg" viewBox="0 0 32 32">
  <rect width="32" height="32" rx="7" fill="#121833"/>
  <rect x="4" y="7" width="11" height="8" rx="3" fill="#8fdcc0"/>
  <rect x="17" y="7" width="11" height="8" rx="3" fill="#f2c94c"/>
  <rect x="9" y="17" width="19" height="8" rx="3" fill="#ee858f"/>
</svg>
