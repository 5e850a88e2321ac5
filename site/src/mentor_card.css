.drawing { padding: 1.1rem 1.25rem 0.9rem; border-radius: var(--radius); background: var(--tint) }
.length { margin: 0.75rem 0 0 }
details { padding: 0; border: 0 }
summary { width: fit-content; padding-block: 0; color: var(--primary-text); font-weight: 500 }
details[open] summary { margin-bottom: 1rem }
.standing { --gap: 0.9rem; max-width: 100% }
.status { white-space: normal }
