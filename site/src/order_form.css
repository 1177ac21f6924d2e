.order-form { --gap: 0.75rem }
.fields { grid-template-columns: 2fr 3fr }
.delivery { grid-template-columns: repeat(2, minmax(0, 1fr)) }
.picks { margin: 0; padding: 0; list-style: none; max-height: 34rem; overflow-y: auto }

.picks li {
  display: grid;
  grid-template-columns: auto minmax(0, 1fr) auto;
  align-items: center;
  gap: 0.6rem;
  margin: 0;
  padding-block: 0.35rem;
  border-top: 1px solid var(--border);
}

.picks li:not(.picked) strong { font-weight: 400 }
.picks small { display: block; font-size: 0.75rem; line-height: 1.25; color: var(--muted-foreground) }

.mark { margin-inline-start: 0.2rem; color: var(--muted-foreground) }
.mark.fragile { color: var(--primary-text) }

.stepper { display: flex; align-items: center; border: 1px solid var(--border); border-radius: var(--radius) }
.picked .stepper { background: var(--kraft-light); border-color: var(--kraft) }
.quantity { width: 1.8rem; min-height: 0; padding: 0.2rem 0; border: 0; background: none; box-shadow: none; text-align: center }
.picked .quantity { font-weight: 700 }
