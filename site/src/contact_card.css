address { display: grid; gap: 0.5rem; padding: 1rem; border-radius: var(--radius); font-style: normal; overflow-wrap: anywhere; background: var(--tint) }
address p { display: flex; gap: 0.6rem; margin: 0 }
address :global(svg) { flex: none; margin-top: 0.2em }
