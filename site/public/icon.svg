<svg xmlns="http://www.w3.org/2000/svg" viewBox="-16 -16 32 32">
  <circle r="13" fill="#2e1914" stroke="#e2b760" stroke-width="4"/>
  <path d="M0 0L8-8" stroke="#e2b760" stroke-width="5" stroke-linecap="round"/>
  <circle cx="9" cy="-9" r="6" fill="#c8372d"/>
</svg>
