.body { display: flex; flex-wrap: wrap; gap: 1rem 2rem; align-items: start }

.messages { display: block; flex: 1 1 20rem; min-width: 0; margin: 0; padding-inline-start: 1rem; border-inline-start: 3px solid var(--border) }
dt { font-size: 0.85rem; font-weight: 600; color: var(--muted-foreground) }
dd { margin: 0 }
dd + dt { margin-top: 0.75rem }

address, .locked { flex: 0 1 21rem; min-width: 0; padding: 1rem; border-radius: var(--radius) }
address { display: grid; gap: 0.5rem; font-style: normal; overflow-wrap: anywhere; background: var(--tint) }
.locked { border: 1px dashed var(--border) }
address p, .locked { display: flex; gap: 0.6rem; margin: 0 }
.body :global(svg) { flex: none; margin-top: 0.2em }
