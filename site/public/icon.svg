<svg xmlns="http://www.w3.org/2000/svg" viewBox="-16 -16 32 32">
  <circle r="16" fill="#0b4a3c"/>
  <path d="M2-10a10 10 0 1 0 7 15a8.5 8.5 0 0 1-7-15Z" fill="#f2c14e"/>
</svg>
