<svg xmlns="http://www.w3.org/2000/svg" viewBox="0 0 32 32">
  <path d="M13.5 2h5L25 26h5v4H2v-4h5z" fill="#f26a1b"/>
  <path d="M11 11h10l1.8 7H9.2z" fill="#fff"/>
</svg>
