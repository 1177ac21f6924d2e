.order-sheet {
  display: grid;
  grid-template-columns: 20.5rem minmax(0, 1fr) 19rem;
  gap: 1.25rem;
  align-items: start;
}

.bench { --gap: 1.25rem }
.finish button:not(.primary, :hover) { background: var(--paper) }
.finish { display: grid; grid-template-columns: auto 1fr; gap: 0.5rem }

/* These wait a moment, so that a quick search doesn't flicker. */
.stale { opacity: 0.35; transition: opacity 0.2s 0.25s }
.searching {
  position: fixed;
  inset: 40% auto auto 50%;
  translate: -50%;
  z-index: 1;
  display: flex;
  align-items: center;
  gap: 0.6rem;
  padding: 0.75rem 1.25rem;
  border-radius: 2rem;
  background: var(--paper);
  box-shadow: 0 4px 20px #0003;
  white-space: nowrap;
  animation: appear 0.2s 0.25s backwards;
}

@keyframes appear { from { opacity: 0 } }

@media (max-width: 74rem) {
  .order-sheet { grid-template-columns: 20.5rem minmax(0, 1fr); grid-template-rows: auto 1fr }
  .bench { grid-row: span 2 }
}

@media (max-width: 52rem) {
  .order-sheet { grid-template-columns: minmax(0, 1fr); grid-template-rows: none }
  .bench { grid-row: auto }
}

@media print {
  .order-sheet { display: block }
  .till { max-width: 22rem; margin-top: 1rem; break-inside: avoid }
}
