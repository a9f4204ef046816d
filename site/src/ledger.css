.ledger :global(tr) { --row-background: var(--paper) }
.ledger :global(:is(td, th):last-child) { padding-left: min(3vw, 32px) }
.ledger :global(:is(td, th)) { height: auto; padding-block: 5px }
.blank { margin: 2px 0 0 }
.plain:disabled { opacity: 1 }

@media (max-width: 560px) {
  .ledger :global(:is(td, th)) { min-width: 0; padding-inline: 3px; font-size: 0.78rem }
}
