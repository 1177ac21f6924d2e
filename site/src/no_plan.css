.no-plan {
  grid-column: 2 / -1;
  display: grid;
  justify-items: center;
  gap: 0.75rem;
  padding: 6rem 1.5rem;
  border: 2px dashed var(--kraft);
  border-radius: 12px;
  text-align: center;
}

.picture { width: 5rem; height: 5rem; stroke-width: 1; color: var(--kraft-dark) }
h2 { font-size: 1.5rem }
p { max-width: 32rem; overflow-wrap: anywhere; margin: 0; color: var(--muted-foreground) }

@media (max-width: 52rem) {
  .no-plan { grid-column: auto; padding-block: 2.5rem }
}
