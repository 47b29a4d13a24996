ul { margin: 0; padding: 0; list-style: none }
li, .need :is(h3, p) { margin: 0 }

.needs { display: grid; grid-template-columns: repeat(auto-fill, minmax(12.5rem, 1fr)); gap: .75rem }
.need {
  display: grid;
  grid-template-columns: auto 1fr;
  align-content: start;
  align-items: center;
  gap: .5rem .75rem;
  padding: .85rem;
  border: 1px solid var(--border);
  border-radius: var(--radius);
  background: var(--card);
  break-inside: avoid;
}
.need h3 { font: 600 1rem / 1.25 var(--font-sans) }
.need p { font-size: .85rem }
.need > :is(progress, p) { grid-column: 1 / -1; width: 100% }
.count, .working { color: var(--muted-foreground) }
.working b { color: var(--foreground) }

.arrived { display: flex; flex-wrap: wrap; gap: .5rem }
.arrived li {
  display: flex;
  align-items: center;
  gap: .4rem;
  padding: .3rem .8rem;
  border-radius: 2rem;
  background: var(--success-soft);
  color: var(--success);
}
