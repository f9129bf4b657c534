<svg xmlns="http://www.w3.org/2000/svg" viewBox="0 0 32 32">
  <circle cx="16" cy="16" r="15" fill="#f08a24"/>
  <circle cx="16" cy="16" r="12" fill="#2b5f87"/>
  <circle cx="16" cy="16" r="8.5" fill="none" stroke="#c9dbe9" stroke-width="1.5"/>
  <circle cx="16" cy="16" r="3.2" fill="#c9dbe9"/>
</svg>
