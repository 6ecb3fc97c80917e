<svg xmlns="http://www.w3.org/2000/svg" viewBox="0 0 32 32">
  <path d="M16 1h-2v7H8L4 31q6-5 12-5z" fill="#f4b24e"/>
  <path d="M16 1h2v7h6l4 23q-6-5-12-5z" fill="#62cfae"/>
</svg>
