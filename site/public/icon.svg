<svg xmlns="http://www.w3.org/2000/svg" viewBox="0 0 32 32">
  <path fill="#fffefa" d="M1 1h30v30H1z"/>
  <path fill="#ffe382" d="M1 11h30v10H1z"/>
  <path fill="#0e7052" d="M11 11h10v10H11z"/>
  <path fill="none" stroke="#26231e" stroke-width="2" d="M1 1h30v30H1zM11 1v30M21 1v30M1 11h30M1 21h30"/>
</svg>
