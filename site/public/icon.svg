<svg xmlns="http://www.w3.org/2000/svg" viewBox="0 0 32 32">
  <path d="M17 2C2 6 1 24 15 30c-4-9-4-19 2-28z" fill="#a5c943"/>
  <path d="M15 2c16 4 16 23 1 28 4-9 4-19-1-28z" fill="#2f914b"/>
  <circle cx="16" cy="16" r="4" fill="#f58f2e"/>
</svg>
