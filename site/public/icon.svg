<svg xmlns="http://www.w3.org/2000/svg" viewBox="0 0 32 32">
  <path d="M17 8Q20 -1 30 3Q26 9 17 8Z" fill="#6b8f3f"/>
  <path d="M16 8C3 1 -4 25 16 31C36 25 29 2 16 8Z" fill="#f89a5a"/>
  <circle cx="19" cy="19" r="6.5" fill="#2c7f72" stroke="#fffaf0" stroke-width="1.5"/>
  <circle cx="19" cy="19" r="2.8" fill="none" stroke="#b9ead3" stroke-width="1.3"/>
</svg>
