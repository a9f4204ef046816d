.ledger { container-type: inline-size }
.ledger :global(tr) { --row-background: var(--paper) }
.ledger :global(:is(td, th):last-child) { padding-left: min(3vw, 32px) }
.ledger :global(:is(td, th):nth-child(2)) { min-width: 0; padding-left: 32px }
.ledger :global(:is(td, th)) { height: auto; padding-block: 5px }
.blank { margin: 2px 0 0 }
.plain:disabled { opacity: 1 }

/* A trial's two rows read as one entry. */
.ledger :global(tr.trial), .ledger :global(tr.trial > *) { border-bottom: 0; padding-bottom: 0 }
.ledger .stops td { padding-top: 2px }
.stops ol { max-width: 17em; margin: 0; padding: 3px 8px; border-radius: 6px; background: var(--parchment); list-style: none }
.stops li { margin: 0 }
.stops :global(.village-name) { display: inline-block; min-width: 5em }

/* The ledger is narrow beside the toll book as well as on a phone, and its text is larger for touch.
   So these go by its own width, in ems. */
@container (max-width: 43em) {
  .ledger :global(:is(td, th)) { min-width: 0; padding-inline: 3px }
  .ledger :global(:is(td, th):is(:nth-child(2), :last-child)) { padding-left: 2cqw }
}

/* Where there's no room beside a column's name, its arrow goes underneath. */
@container (max-width: 30em) {
  .ledger :global(th) { white-space: normal }
  .ledger :global(th button) { flex-wrap: wrap; row-gap: 0; min-height: min-content }
}

@media (max-width: 560px) {
  .ledger :global(:is(td, th)) { font-size: 0.78rem }
}

@media (max-width: 380px) {
  .ledger { padding-inline: 10px }
}
