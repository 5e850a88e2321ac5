.body { display: flex; flex-wrap: wrap; gap: 1rem 2rem; align-items: start }

.messages { display: block; flex: 1 1 20rem; min-width: 0; margin: 0; padding-inline-start: 1rem; border-inline-start: 3px solid var(--border) }
dt { font-size: 0.85rem; font-weight: 600; color: var(--muted-foreground) }
dd { margin: 0 }
dd + dt { margin-top: 0.75rem }

.body > :global(address), .locked { flex: 0 1 21rem; min-width: 0 }
.locked { display: flex; gap: 0.6rem; margin: 0; padding: 1rem; border: 1px dashed var(--border); border-radius: var(--radius) }
.locked :global(svg) { flex: none; margin-top: 0.2em }
