.line {
  display: grid;
  grid-template-columns: minmax(0, 1fr);
  gap: .75rem;
  margin: 0;
  padding: 1rem;
  border: 1px solid var(--border);
  border-radius: var(--radius);
  background: var(--card);
  overflow-wrap: anywhere;
}
.top { display: grid; grid-template-columns: auto minmax(0, 1fr) auto; align-items: start; gap: .1rem .85rem }
.top > :global(.picture) { grid-row: span 2 }
h3, p { margin: 0 }
h3 { font: 600 1.1rem / 1.25 var(--font-sans) }
.about { grid-column: 2 / -1; color: var(--muted-foreground); font-size: .875rem }
.price { font-size: 1.1rem; line-height: 1.25; font-variant-numeric: tabular-nums }
:is(.is-withdrawn, .is-moved) :is(h3, .price) { color: var(--muted-foreground); text-decoration: line-through }

.note { padding: .55rem .85rem; border-radius: .5rem; background: var(--secondary) }
:is(.is-questioned, .is-returned) .note { background: var(--destructive-soft) }

details { margin: 0; padding: 0; border: 0 }
summary { display: flex; align-items: center; gap: .5rem; min-height: 0; padding: 0 }
summary > span:not(.badge) { flex: 1; text-align: end; color: var(--muted-foreground); font-size: .875rem; font-weight: 400 }
.history { display: grid; gap: .6rem; margin: .85rem 0 0; padding: 0; list-style: none }
.history li { margin: 0; padding-inline-start: .85rem; border-inline-start: 2px solid var(--border) }
