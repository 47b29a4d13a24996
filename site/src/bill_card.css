/* style.css has what this shares with a line's card */
.bill { break-inside: avoid }
.bill > .top > h3 { font-variant-numeric: tabular-nums }
.note p { margin: 0; white-space: pre-line }

.payments { display: grid; gap: .5rem; margin: 0; padding: 0; font-size: .875rem }
.payments li { --gap: .25rem 1rem; justify-content: space-between }
