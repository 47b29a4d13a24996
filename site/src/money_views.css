.banner {
  display: flex;
  flex-wrap: wrap;
  align-items: center;
  gap: 1rem 3rem;
  padding: clamp(1rem, 3vw, 1.75rem);
  border-radius: calc(var(--radius) * 1.5);
  background: var(--selected);
}
.headline { display: grid; margin: 0; font-weight: 600 }
.headline strong { font: 700 clamp(1.75rem, 9vw, 2.75rem) / 1.15 var(--font-heading); color: var(--primary-text) }
.headline small { font-weight: 400 }

.shares { flex: 1 1 22rem; display: grid; gap: .9rem }
.bar { display: flex; gap: 2px; height: 1.6rem; border-radius: .5rem; overflow: hidden }
.bar span { min-width: 3px }
.legend { display: flex; flex-wrap: wrap; gap: .5rem 1.75rem; margin: 0; padding: 0; font-size: .875rem }
.legend li { display: grid; margin: 0 }
.legend b { padding-inline-start: 1.25em }

@media (max-width: 36rem) {
  .legend { display: grid; gap: .15rem }
  .legend li { display: flex; justify-content: space-between }
}

.swatch { display: inline-block; width: .75em; height: .75em; margin-inline-end: .5em; border-radius: .2em }
.swatch, .bar { print-color-adjust: exact }
.share-spent { background: light-dark(#52627a, #93a3bb) }
.share-handed_over { background: light-dark(#6ba6d6, #4f8fc4) }
.share-being_checked { background: repeating-linear-gradient(135deg, #8793a5 0 3px, #d5dae2 3px 6px) }
.share-held_back { background: #e0a030 }
.share-kept_for_bills { background: light-dark(#8e5bb5, #b48ad6) }
.share-free { background: var(--chart-1) }

.sum { break-inside: avoid }
.sum dl { display: grid; gap: .8rem; margin-block: 1rem 0 }
.sum dl > div { display: grid; grid-template-columns: 1fr auto; gap: 0 1rem }
.sum dt { color: var(--foreground); font-size: inherit; font-weight: inherit }
.sum dd { margin: 0 }
.amount { white-space: nowrap; font-variant-numeric: tabular-nums }
.hint { grid-column: 1 / -1; color: var(--muted-foreground); font-size: .85rem; font-weight: 400 }
.total { font-weight: 650 }
.total:not(:first-child) { padding-top: .8rem; border-top: 1px solid var(--input) }
.sum .result > * { color: var(--primary-text); font-size: 1.1rem }
