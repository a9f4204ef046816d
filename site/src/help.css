h2, h3 { margin: 0; font: bold 1.4rem var(--font-heading); outline: none }
h3 { font-size: 1.1rem }
b { color: var(--onion); font-weight: bold }
ol, ul, p { margin: 6px 0 12px }
