.bays { display: grid; gap: 4px }
.bay { display: flex; flex-wrap: wrap; align-items: center; gap: 2px 14px; padding: 3px 10px; border: 2px solid transparent; border-radius: 10px }
.bay.laying { border-color: var(--faded-ink) }

label { display: flex; align-items: center; gap: 6px; margin: 0 }
.choice { width: 9.5rem; min-height: 2.25rem; white-space: nowrap }
.laying .choice { font-weight: bold }
.count input { width: 4.6rem; font-size: 1.15rem; font-weight: bold }
.way { flex: 1 1 14rem; margin: 0; color: var(--faded-ink) }

/* Send has a column to itself, clear of the buttons that rearrange the carts. So however the page
   grows, shrinks or scrolls, it never comes under a finger that has just pressed one of them. */
.sending {
  display: grid;
  grid-template: "heap carts news send" / auto auto minmax(0, 1fr) auto;
  align-items: center;
  gap: 8px 0;
}

.sending :global(.heap) { grid-area: heap; margin-right: 14px }
.sending button { max-width: 100%; height: auto; white-space: normal }
.sending .carts { grid-area: carts }
.sending .news { grid-area: news; margin-left: 14px }
.sending .primary { grid-area: send; margin-left: 20px }

.so-far { grid-column: 1 / send-start; display: flex; flex-wrap: wrap; align-items: center; justify-content: center; gap: 0 10px; margin-block: -2px -6px }
.so-far p { margin: 0; text-align: center }
.so-far strong { font-weight: bold; white-space: nowrap }

@container (max-width: 600px) {
  .sending { grid-template: "carts heap" "news send" / minmax(0, 1fr) auto }
  .sending :global(.heap) { justify-self: center; margin-inline: 20px 0 }
  .sending .news { margin-left: 0 }
}

@media (max-width: 560px) {
  .bay { column-gap: 6px; padding-inline: 4px }
  .count input { width: 4rem; padding-inline: 6px }
}

@media (max-width: 440px) {
  .sending button { padding-inline: 6px }
  .sending .primary { width: 5.75rem }
}
