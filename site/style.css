@import "stet/look";

/* Kraft paper, with the red of a rubber stamp. Each view's own rules are beside its code. */
@palette { color: #b4451f; gray: warm }

:root {
  --radius: 8px;
  --font-heading: "Rockwell", "Roboto Slab", "Bitter", Georgia, "DejaVu Serif", serif;
  --font-receipt: ui-monospace, Menlo, Consolas, "Liberation Mono", monospace;
  --bench: light-dark(#f4ede1, #191512);
  --paper: light-dark(#fffdf8, #25201b);
  --card: var(--paper);
  --kraft: light-dark(#dcb987, #6b5234);
  --kraft-light: light-dark(#ecd5b0, #463724);
  --kraft-dark: light-dark(#a67c48, #a5814f);
}

html, body { background: var(--bench) }
main { max-width: 100rem; margin-inline: auto; padding: 1.25rem }
main > .alert { margin-bottom: 1rem }
main.settings { max-width: 68rem }
[role="tabpanel"] { margin: 0; padding: 0 }
h1, h2, h3 { margin: 0; font-family: var(--font-heading) }
h2, h3, strong { overflow-wrap: anywhere }
dialog h2:has(+ p) { margin-bottom: 1rem }
.card { padding: 1rem; background: var(--paper) }
.card > header { margin: 0 }
.columns { align-items: start }

.masthead {
  display: flex;
  flex-wrap: wrap;
  align-items: center;
  gap: 0.25rem 2rem;
  padding: 0.6rem max(1.25rem, 50vw - 48.75rem);
  background: var(--kraft-light);
  border-bottom: 3px solid var(--kraft);
}

.masthead [role="tablist"] { margin: 0; border: 0; box-shadow: none }
.masthead [role="tab"] { color: var(--foreground) }
.masthead .tools { display: flex; margin-inline-start: auto }
.example-note { margin: 0; font-size: 0.82rem; font-style: italic }
.masthead h1 { display: flex; align-items: center; gap: 0.5rem; font-size: 1.3rem }
.masthead h1 svg { width: 1.6rem; height: 1.6rem; color: var(--primary-text) }

@media (max-width: 74rem) {
  .example-note { order: 2; flex-basis: 100% }
}

@media (max-width: 52rem) {
  main { padding: 0.75rem }
  .masthead [role="tablist"] { order: 1; flex-basis: 100% }
}

.eyebrow {
  font-size: 0.72rem;
  font-weight: 700;
  letter-spacing: 0.08em;
  text-transform: uppercase;
  color: var(--muted-foreground);
}

/* Fields that share a line equally. Each has a second row for its error, if it has one. */
.fields { display: grid; grid: auto auto / auto-flow minmax(0, 1fr); gap: 0 0.75rem; align-items: start }
.fields > label:not(:has(+ .field-error)) { grid-row: span 2 }

/* The grid gives its columns fixed widths, which would cut the prices off on a phone. */
.rates table { width: 100% !important; min-width: 0 !important }
.rates :is(col, th):not(:last-child) { width: auto !important }
.rates :is(th, td):not(:last-child) { padding-inline: 0.3rem }

.swatch {
  display: inline-grid;
  place-content: center;
  flex: none;
  vertical-align: -0.1em;
  width: 0.9rem;
  height: 0.9rem;
  border-radius: 4px;
  background: oklch(0.78 0.11 var(--hue));
  color: #211a13;
}

.swatch:not(:empty) { width: 1.35rem; height: 1.35rem; font-size: 0.75rem; font-weight: 700 }

/* A line of several pieces has all their numbers, which wrap before they crowd out its words. */
.shared > .swatch { align-self: start; width: auto; max-width: 40%; height: auto; min-height: 1.35rem; padding: 0.15rem 0.35rem }

@media screen {
  .print-only { display: none }
}

@media print {
  html, body { background: none; print-color-adjust: exact }
  .screen-only { display: none !important }
}
