.comparison { --gap: 0.75rem }
.verdict { font-size: 1.6rem }
.rivals { display: grid; grid-template-columns: repeat(auto-fit, minmax(13rem, 1fr)); gap: 0.75rem }

.rival {
  display: flex;
  flex-direction: column;
  align-items: stretch;
  justify-content: start;
  gap: 0.1rem;
  padding: 0.75rem 0.9rem;
  border: 2px solid var(--border);
  border-radius: 12px;
  background: var(--paper);
  text-align: start;
  white-space: normal;
}

button.rival:hover { border-color: var(--kraft-dark) }
button.rival[aria-pressed="true"] { border-color: var(--primary); box-shadow: 0 4px 14px #5b2a1022 }
.rival .row { --gap: 0 0.25rem; min-height: 1.5rem }
.rival-services { overflow-wrap: anywhere }
.rival-cost { color: var(--muted-foreground) }
.rival-kept { font-family: var(--font-heading); font-size: 1.1rem; font-weight: 700 }
.missing { border-style: dashed; border-color: var(--kraft); background: none }
.missing p { margin: auto; color: var(--muted-foreground); text-align: center }
