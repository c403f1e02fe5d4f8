<svg xmlns="http://www.w3.org/2000/svg" viewBox="0 0 32 32">
  <rect width="32" height="32" rx="7" fill="#86192d"/>
  <circle cx="10" cy="21" r="5.5" fill="#ffc247"/>
  <circle cx="22" cy="21" r="5.5" fill="#ffc247"/>
  <circle cx="16" cy="10.5" r="5.5" fill="#6fd8ff"/>
</svg>
