<svg xmlns="http://www.w3.org/2000/svg" viewBox="-11 -17 36 36">
  <path d="M-7-11 5-12 8-1 21 4 22 11H-8Z" fill="#d6452f"/>
  <path d="M-7 12H22" stroke="#e8c98a" stroke-width="4" stroke-linecap="round"/>
  <path d="M2-7 6-5 3-2 9 0 7 3" fill="none" stroke="#fff6e2" stroke-width="1.5"/>
</svg>
