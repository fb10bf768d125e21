<svg xmlns="http://www.w3.org/2000/svg" viewBox="0 0 32 32" stroke-width="2" stroke-linejoin="round">
  <path d="M4 16H28L25 30H7Z" fill="#aadcf7" stroke="#22639c"/>
  <rect x="3" y="5" width="27" height="6" rx="3" fill="#f4644e" stroke="#a32f28" transform="rotate(-16 16 8)"/>
</svg>
