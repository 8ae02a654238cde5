<svg xmlns="http://www.w3.org/2000/svg" viewBox="0 0 32 32">
  <path d="M3 3h26v26H3z" fill="#fffaee" stroke="#fffaee" stroke-width="4" stroke-dasharray="2.6"/>
  <path d="M5 5h22v22H5z" fill="#b9282f"/>
  <path d="M16 8l4.7 7.6a5.5 5.5 0 1 1-9.4 0z" fill="#fffaee"/>
</svg>
