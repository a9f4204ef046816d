<svg xmlns="http://www.w3.org/2000/svg" viewBox="0 0 32 32" stroke-linecap="round" stroke-linejoin="round">
  <path d="M16 9q-1-5-5-7m5 7q0-5 3-8m-3 8q3-4 6-4" fill="none" stroke="#5c8a3a" stroke-width="2"/>
  <path d="M16 28v3m-2-3-2 3m6-3 2 3" stroke="#8a6a44" stroke-width="1.2"/>
  <path d="M16 7c2 5 11 6 11 13 0 6-6 8.5-11 8.5S5 26 5 20c0-7 9-8 11-13z" fill="#a23a63" stroke="#5e1c38" stroke-width="1.3"/>
  <path d="M15.5 10c-2 5-8 9-3 17m4-17c2 5 8 9 3 17M16 13v14" fill="none" stroke="#e3a3bd"/>
</svg>
