<svg xmlns="http://www.w3.org/2000/svg" viewBox="18 40 84 84">
  <path fill="none" stroke="#7a4526" stroke-width="6" stroke-linecap="round" d="M60 44v68a7 7 0 0 1-14 0"/>
  <path fill="#c23b34" d="M24 84a36 34 0 0 1 72 0q-9-9-18 0-9-9-18 0-9-9-18 0-9-9-18 0Z"/>
</svg>
