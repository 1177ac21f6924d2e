.order-sheet {
  display: grid;
  grid-template-columns: 20.5rem minmax(0, 1fr) 19rem;
  gap: 1.25rem;
  align-items: start;
}

.bench { --gap: 1.25rem }

@media (max-width: 74rem) {
  .order-sheet { grid-template-columns: 20.5rem minmax(0, 1fr); grid-template-rows: auto 1fr }
  .bench { grid-row: span 2 }
}

@media (max-width: 52rem) {
  .order-sheet { grid-template-columns: minmax(0, 1fr); grid-template-rows: none }
  .bench { grid-row: auto }
}
