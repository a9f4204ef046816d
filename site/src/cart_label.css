.cart-heading { margin: 6px 0 2px }
.cart-heading b { font-weight: bold }

/* These swatches match the routes' lines on the map. */
.swatch { display: inline-block; flex: none; width: 26px; margin-right: 8px; vertical-align: middle }
.swatch.cart-0 { border-top: 4px dashed var(--onion) }
.swatch.cart-1 { border-top: 5px dotted var(--second-cart) }
:global(.best) .swatch.cart-0 { border-top: 8px solid var(--best-route) }
:global(.best) .swatch.cart-1 { border-top: 3px solid var(--right) }
