.receipt {
  padding: 1rem 1.1rem 1.6rem;
  border-radius: 4px 4px 0 0;
  background: var(--paper);
  font: 0.82rem/1.5 var(--font-receipt);

  /* The bottom edge is torn off the roll. */
  mask: conic-gradient(from -45deg at bottom, #000 90deg, #0000 0) 50% / 14px 100%;
}

h2 { padding-bottom: 0.6rem; border-bottom: 1px dashed var(--kraft-dark); text-align: center }
dl { display: block; margin: 0.65rem 0 0 }
dl div { display: flex; justify-content: space-between; gap: 1rem; padding-inline-start: 0.8rem; color: var(--muted-foreground) }
dl .total { padding: 0; color: var(--foreground); font-weight: 700 }
dt, dd { margin: 0; font: inherit; color: inherit }
dt { overflow-wrap: anywhere }
dd { flex: none }

.kept { padding-top: 0.5rem; border-top: 3px double var(--kraft-dark); font: 1.35rem var(--font-heading) }
.kept dd { color: light-dark(#1d6b3a, #79d39a) }
.kept.loss dd { color: light-dark(#b3261e, #ff9d94) }

.advice { --gap: 0.6rem }
