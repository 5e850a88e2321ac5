.offer { padding: 0.9rem 1.25rem; border-radius: var(--radius); background: var(--tint) }
.offer.open { background: color-mix(in oklab, var(--goal) 14%, var(--card)) }
.offer > p { flex: 1 1 18rem; min-width: 0; max-width: none; margin: 0 }
