<svg xmlns="http://www.w3.org/2000/svg" viewBox="0 0 32 32" fill="none" stroke-width="3.5" stroke-linecap="round">
  <rect width="32" height="32" rx="5" fill="#f6f1e4"/>
  <path d="M27 22a8 9 0 1 1 0-12" stroke="#c2c5cb"/>
  <path d="M19 22a8 9 0 1 1 0-12" stroke="#244280"/>
</svg>
