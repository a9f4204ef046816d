.map { position: relative; container-type: inline-size; overflow: hidden; border-radius: 13px 13px 0 0 }
.map > svg { display: block; width: 100% }

.leg { fill: none; stroke: var(--onion); stroke-width: 6; stroke-linecap: round; stroke-dasharray: 9 11 }
.leg.cart-1 { stroke: var(--second-cart); stroke-width: 7; stroke-dasharray: 0 10 }
.leg.waiting { opacity: 0.55 }

.best-leg { fill: none; stroke: var(--best-route); stroke-width: 13; stroke-linecap: round }
.best-leg.cart-1 { stroke: var(--right); stroke-width: 4 }

@media (prefers-reduced-motion: no-preference) {
  .leg { animation: march 1.2s linear 4 }
}

@keyframes march { to { stroke-dashoffset: -20 } }

.pin {
  position: absolute;
  display: flex;
  flex-direction: column;
  align-items: center;
  gap: 2px;
  width: 0;
  font-size: clamp(11px, 1.9cqw, 17px);
  white-space: nowrap;
}

.plate {
  position: relative;
  min-height: 0;
  height: auto;
  max-width: none;
  padding: 0.12em 0.65em;
  border: 1.5px solid var(--village, var(--faded-ink));
  border-radius: 1em;
  background: var(--paper);
  color: var(--ink);
  font: bold 1em/1.3 var(--font-heading);
  white-space: nowrap;
}

/* The houses above a name are part of its button. */
button.plate::before { content: ""; position: absolute; inset: -7cqw calc(50% - 6.5cqw) -4px }
button.plate:enabled:hover { box-shadow: 0 0 0 3px color-mix(in srgb, var(--village) 40%, transparent) }
button.plate:disabled { opacity: 1 }
.plate[aria-pressed="true"] { background: var(--village); color: white }

.order {
  position: absolute;
  top: -0.7em;
  left: -0.8em;
  width: 1.5em;
  border-radius: 50%;
  background: var(--ink);
  color: white;
  font: bold 0.8em/1.5 var(--font-sans);
}

/* The second cart's stop numbers are square, and have their own place. */
.order.cart-1 { left: auto; right: -0.8em; border-radius: 2px; background: var(--second-cart) }

@media (prefers-reduced-motion: no-preference) {
  .beckoning:enabled { animation: beckon 1.6s ease-out 15 }
}

@keyframes beckon {
  from { box-shadow: 0 0 0 0 var(--village) }
  to { box-shadow: 0 0 0 0.7em transparent }
}

.sign {
  min-height: 0;
  height: auto;
  max-width: none;
  padding: 0.1em 0.5em;
  border: 1px dashed var(--faded-ink);
  border-radius: 4px;
  background: #fffbf0e0;
  color: var(--faded-ink);
  font: italic 0.82em/1.3 var(--font-sans);
  white-space: nowrap;
}

.sign.settled { border-style: solid; background: #5b4331; color: #fff3dc; font-style: normal }

/* A small map has no room for the signs, and the toll book says the same. */
@media (max-width: 560px) {
  .sign { display: none }
}

.cut {
  position: absolute;
  top: -8.5cqw;
  left: 2.5cqw;
  padding: 0 0.45em;
  border: 2px solid var(--paper);
  border-radius: 1em;
  background: var(--wrong);
  color: white;
  font-size: 1.15em;
  font-weight: bold;
  animation: pop 0.5s cubic-bezier(0.3, 1.6, 0.6, 1);
}

.cut.nothing { background: var(--right) }

/* The second cart's cuts are square, and have their own place. */
.cut.cart-1 { top: calc(-8.5cqw + 1.7em); left: 4.5cqw; border-color: var(--second-cart); border-radius: 2px }

@keyframes pop { from { scale: 0; translate: -1em 2em } }

.paid { opacity: 0 }

@media (prefers-reduced-motion: no-preference) {
  .paid { animation: toss 0.6s ease-out }
}

@keyframes toss {
  from { opacity: 1; translate: -14px -36px }
  60% { opacity: 1; translate: 10px -92px }
  to { opacity: 0.6; translate: 42px -74px; rotate: 200deg }
}

/* A pale edge keeps the cart distinct while it stands in front of a village. */
.wagon { filter: drop-shadow(0 0 2px white) drop-shadow(0 0 3px white) drop-shadow(0 0 5px white) }

.season {
  position: absolute;
  top: 0;
  left: 0;
  margin: 0;
  padding: 0.2em 0.9em;
  border-radius: 0 0 10px;
  background: var(--paper);
  font: italic clamp(10px, 1.9cqw, 16px) var(--font-heading);
}

.legend {
  position: absolute;
  right: 0;
  bottom: 0;
  display: flex;
  gap: 1em;
  margin: 0;
  padding: 0.2em 0.9em;
  border-radius: 10px 0 0;
  background: var(--paper);
  font: clamp(10px, 1.9cqw, 16px) var(--font-heading);
  list-style: none;
  pointer-events: none;
}

.legend li { margin: 0 }
.legend .foremost { font-weight: bold; text-decoration: underline }
