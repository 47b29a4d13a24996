.bill {
  display: grid;
  grid-template-columns: minmax(0, 1fr);
  gap: .75rem;
  margin: 0;
  padding: 1rem;
  border: 1px solid var(--border);
  border-radius: var(--radius);
  background: var(--card);
  overflow-wrap: anywhere;
  break-inside: avoid;
}
.top { display: grid; grid-template-columns: auto minmax(0, 1fr) auto; align-items: start; gap: .1rem .85rem }
.top > .picture { grid-row: span 2 }
.bill :is(h3, p) { margin: 0 }
h3, .price { font: 600 1.1rem / 1.25 var(--font-sans); font-variant-numeric: tabular-nums }
.about { grid-column: 2 / -1; color: var(--muted-foreground); font-size: .875rem }
.is-cancelled :is(h3, .price) { color: var(--muted-foreground); text-decoration: line-through }

.payments { display: grid; gap: .5rem; margin: 0; padding: 0; font-size: .875rem }
.payments li { --gap: .25rem 1rem; justify-content: space-between; margin: 0; padding-inline-start: .85rem; border-inline-start: 2px solid var(--border) }

.note { padding: .55rem .85rem; border-radius: .5rem; background: var(--secondary) }
.note p { white-space: pre-line }
