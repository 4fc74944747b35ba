<svg xmlns="http://www.w3.org/2000/svg" viewBox="0 0 32 32">
  <path fill="#4f9a45" d="M16 17C7 16 5 10 5 5c7 0 10 5 11 9 1-6 4-12 12-12 0 8-4 14-12 15z"/>
  <path fill="#c9714a" d="M6 16h20v4h-2l-2 11H10L8 20H6z"/>
</svg>
