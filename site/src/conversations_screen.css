.places { --gap: 1rem; padding: 1rem 1.25rem; border-radius: var(--radius); background: color-mix(in oklab, var(--origin) 10%, var(--card)) }
.seats { display: flex; flex-wrap: wrap; gap: 0.35rem }
.seats > span { width: 1.1rem; height: 1.1rem; border: 3px solid var(--origin); border-radius: 50% }
.seats > .taken { background: var(--origin) }
.seats > .held { border-color: var(--goal); background: color-mix(in oklab, var(--goal) 30%, var(--card)) }
.waits { margin-bottom: 2.25rem }
