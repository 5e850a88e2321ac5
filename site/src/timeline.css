.timeline { display: grid; gap: 0.85rem; margin: 0; padding: 0; list-style: none }
p { display: flex; justify-content: space-between; gap: 1rem; max-width: none; margin: 0 0 0.3rem }
b { font-weight: 600 }
span { white-space: nowrap; font-variant-numeric: tabular-nums }
li { margin: 0 }

.track { border-radius: 1rem; background: var(--muted) }
.bar { height: 0.6rem; border-radius: 1rem; background: var(--origin) }
.between .bar { background: var(--between) }
.goal .bar { background: var(--goal) }
.outside .bar { background: var(--input) }
.outside b { font-weight: 400; color: var(--muted-foreground) }
