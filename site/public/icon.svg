<svg xmlns="http://www.w3.org/2000/svg" viewBox="0 0 32 32">
  <path fill="#7a4426" d="M5 31 12 4l4-3 4 3 7 27Z"/>
  <path fill="#ff7a66" d="M10 23 14 6h4l4 17Z"/>
  <path stroke="#e2b25a" stroke-width="2.5" stroke-linecap="round" d="M16 23 26 5"/>
</svg>
