<svg xmlns="http://www.w3.org/2000/svg" viewBox="0 -10 64 64" fill="none" stroke-width="3">
  <circle cx="22" cy="22" r="20" stroke="#a8457d"/>
  <circle cx="42" cy="22" r="20" stroke="#c98a1b"/>
  <path d="M32 4.68a20 20 0 0 1 0 34.64a20 20 0 0 1 0-34.64" fill="#a8457d"/>
</svg>
