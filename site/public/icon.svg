<svg xmlns="http://www.w3.org/2000/svg" viewBox="0 0 32 32">
  <rect width="32" height="32" rx="6" fill="#fffdf7"/>
  <rect x="3" y="5" width="13" height="5" rx="2" fill="#9ddbb0"/>
  <rect x="9" y="13.5" width="14" height="5" rx="2" fill="#f7b2cc"/>
  <rect x="17" y="22" width="12" height="5" rx="2" fill="#97d2fc"/>
  <path d="M5 9h8v8.5h7V26h8" fill="none" stroke="#c3331a" stroke-width="2.5" stroke-linecap="round" stroke-linejoin="round"/>
</svg>
