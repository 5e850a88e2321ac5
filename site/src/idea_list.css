ul { display: grid; grid-template-columns: repeat(auto-fill, minmax(15rem, 1fr)); gap: 1rem; padding: 0; list-style: none }
li { margin: 0 }

.idea { display: block; height: 100%; color: inherit; text-decoration: none }
.idea:hover { border-color: var(--origin); background: var(--tint) }
b, small { position: relative; display: block; margin: 0; padding-inline-start: 1.6rem }
b { font-size: 1.05rem; font-weight: 600; line-height: 22px }
small { margin-top: 0.4rem }

b::after, .origin::before { content: ""; position: absolute }
b::after { top: 4px; left: 0; width: 14px; height: 14px; border-radius: 50%; background: var(--origin) }
.goal::after { background: var(--goal) }
.origin { padding-bottom: 0.6rem }
.origin::before { top: 11px; left: 5px; width: 4px; height: 100%; background: linear-gradient(var(--origin), var(--goal)) }
