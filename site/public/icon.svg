<svg xmlns="http://www.w3.org/2000/svg" viewBox="-16 -16 32 32">
  <g stroke="#1a1420" stroke-width="2" transform="rotate(45)">
    <path d="M0 0H15A15 15 0 0 1 0 15Z" fill="#ee4560"/>
    <path d="M0 0V15A15 15 0 0 1-15 0Z" fill="#f7bb35"/>
    <path d="M0 0H-15A15 15 0 0 1 0-15Z" fill="#2fc287"/>
    <path d="M0 0V-15A15 15 0 0 1 15 0Z" fill="#548ff7"/>
  </g>
</svg>
