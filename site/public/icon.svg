<svg xmlns="http://www.w3.org/2000/svg" viewBox="0 0 32 32">
  <rect width="32" height="32" rx="6" fill="#191836"/>
  <path d="M28 16 22 26.4H10L4 16 10 5.6h12Z" fill="#f26b3a"/>
</svg>
