header { display: flex; flex-wrap: wrap; align-items: baseline; gap: 0 0.6rem }
header .eyebrow { flex-basis: 100% }
.sent-by { margin-inline-end: auto; color: var(--primary-text) }
h3 { flex: 0 1 auto; margin: 0; font-size: 1.2rem }

.overview {
  display: grid;
  grid-template-columns: repeat(auto-fit, minmax(14rem, 1fr));
  align-items: center;
  gap: 1rem 2rem;
  padding-bottom: 1rem;
  border-bottom: 1px solid var(--border);
  break-inside: avoid;
}

.others { margin: 0; padding: 0 0 1rem; border-bottom: 1px solid var(--border); list-style: none }
.others li { margin: 0; color: var(--muted-foreground); overflow-wrap: anywhere }

.weighing { display: grid; gap: 0.8rem }
.gauge { display: grid; grid-template-columns: 1fr auto; gap: 0.2rem 0.5rem; color: var(--muted-foreground) }
.gauge.counts { color: var(--foreground) }
.gauge small, .track { grid-column: 1 / -1; color: var(--muted-foreground) }
.track { height: 0.55rem; border-radius: 1rem; background: var(--bench); overflow: hidden }
.track div { height: 100%; border-radius: 1rem; background: var(--kraft); transition: width 0.25s }
.counts .track div { background: var(--primary) }

.stamp {
  display: flex;
  align-items: center;
  gap: 0.7rem;
  margin: 0;
  padding: 0.5rem 0.75rem;
  border: 2px dashed;
  border-radius: 6px;
  color: var(--primary-text);
  line-height: 1.25;
}

.stamp strong { flex: none; font: 700 1.35rem var(--font-heading) }
