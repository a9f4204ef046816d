.ledger :global(tr) { --row-background: var(--paper) }
.ledger :global(:is(td, th):last-child) { padding-left: min(3vw, 32px) }
.ledger :global(:is(td, th):nth-child(2)) { min-width: 0; padding-left: 32px }
.ledger :global(:is(td, th)) { height: auto; padding-block: 5px }
.blank { margin: 2px 0 0 }
.plain:disabled { opacity: 1 }

/* A trial's two rows read as one entry. */
.ledger :global(tr.trial), .ledger :global(tr.trial > *) { border-bottom: 0; padding-bottom: 0 }
.ledger .stops td { padding-top: 2px }
.stops ol { max-width: 17em; margin: 0; padding: 3px 8px; border-radius: 6px; background: var(--parchment); list-style: none }
.stops li { margin: 0 }
.stops :global(.village-name) { display: inline-block; min-width: 5em }

@media (max-width: 560px) {
  .ledger :global(:is(td, th)) { min-width: 0; padding-inline: 3px; font-size: 0.78rem }
  .ledger :global(:is(td, th):nth-child(2)) { padding-left: 3px }
}

/* On a small phone there's no room to keep for the arrows of the columns that aren't sorted. */
@media (max-width: 380px) {
  .ledger { padding-inline: 10px }
  .ledger :global(th:not([aria-sort$="scending"]) svg) { display: none }
}
