<svg xmlns="http://www.w3.org/2000/svg" width="56" height="56" viewBox="-28 -28 56 56">
  <g fill="none" stroke="#fff" stroke-opacity=".07">
    <path d="M-14-14h28v28h-28zM0-19.8 19.8 0 0 19.8-19.8 0z"/>
    <path d="M14 14 28 28M-14 14-28 28M14-14 28-28M-14-14-28-28M19.8 0H28M-19.8 0H-28M0 19.8V28M0-19.8V-28"/>
  </g>
</svg>
