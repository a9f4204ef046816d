.villages { flex-wrap: wrap; gap: 0 10px; margin-bottom: 10px }
.villages :global([role="tab"]) { gap: 0 }
.villages :global(svg) { width: 11px; color: var(--right); stroke-width: 4 }

form { display: grid; gap: 8px; max-width: none }
p { margin: 0 }

.sentence { min-height: 2.5rem; align-content: center }
.refusal { color: var(--wrong) }
.refusal:empty { position: absolute }
.refused { font-size: 0.8rem }

.named { display: grid; justify-items: center; align-content: center; gap: 8px; min-height: 190px; text-align: center }
.ruling { font: 1.25rem var(--font-heading); text-wrap: balance }

.seal {
  display: grid;
  place-items: center;
  width: 52px;
  height: 52px;
  border: 5px double var(--paper);
  border-radius: 50%;
  background: var(--village);
  color: white;
  font-size: 1.5rem;
  animation: stamp 0.35s ease-out;
}

@keyframes stamp { from { scale: 2.2; opacity: 0 } }
