/* In a low window the page narrows, so that the map and the cart's controls still show together. */
main { max-width: clamp(1140px, 160dvh + 130px, 1440px); margin: 0 auto; padding: 12px 20px 40px }

header { display: flex; flex-wrap: wrap; align-items: center; gap: 4px 20px; margin-bottom: 12px }

h1 { display: flex; align-items: center; gap: 8px; margin: 0 auto 0 0; font-size: 1.7rem }
h1 img { width: 1.4em }

.board { display: grid; grid-template: auto 1fr / minmax(0, 1fr) 440px; gap: 16px; align-items: start }
.column { grid-row: span 2; display: grid; grid-template-columns: minmax(0, 1fr); gap: 16px }

@media (max-width: 980px) {
  main { padding-inline: 10px }
  header { column-gap: 0 }
  h1 { font-size: 1.35rem }
  .maps { order: 1; width: 100% }
  .board { grid-template-columns: minmax(0, 1fr) }
}

@media (max-width: 640px) {
  .maps { gap: 0 }
  .maps :global([role="tab"]) { flex: 1 1 0; flex-direction: column; justify-content: start; gap: 2px; height: auto; font-size: 0.8rem; line-height: 1.15; white-space: normal }
}
