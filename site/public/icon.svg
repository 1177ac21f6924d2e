<svg xmlns="http://www.w3.org/2000/svg" viewBox="0 0 32 32">
  <path d="M16 2 30 9 16 16 2 9Z" fill="#e6c594"/>
  <path d="M2 9 16 16V31L2 24Z" fill="#cba56f"/>
  <path d="M30 9 16 16V31L30 24Z" fill="#a67c48"/>
  <path d="M11 4.5 25 11.5V17L21 19V13.5L7 6.5Z" fill="#b4451f"/>
</svg>
