<svg xmlns="http://www.w3.org/2000/svg" viewBox="0 0 32 32" stroke="#33283a" stroke-width="1.5" stroke-linejoin="round">
  <path d="M6 2h12v14l9 5a5 5 0 0 1-5 9L9 23a6 6 0 0 1-3-5z" fill="#8ec3ea"/>
  <path d="M6 2h12v5H6zM25 20l2 1a5 5 0 0 1-5 9l-2-1z" fill="#e5503a"/>
</svg>
