/* style.css has what this shares with a bill's card */
p { margin: 0 }
:is(.is-questioned, .is-returned) .note { background: var(--destructive-soft) }

details { margin: 0; padding: 0; border: 0 }
summary { display: flex; align-items: center; gap: .5rem; min-height: 0; padding: 0 }
summary > span:not(.badge) { flex: 1; text-align: end; color: var(--muted-foreground); font-size: .875rem; font-weight: 400 }
.history { display: grid; gap: .6rem; margin: .85rem 0 0; padding: 0; list-style: none }
