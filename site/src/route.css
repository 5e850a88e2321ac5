.frame { container-type: inline-size }
.route { margin: 0; padding: 0; list-style: none }
b { display: block; font-weight: 600; line-height: 1.3 }
small { color: var(--muted-foreground); font-variant-numeric: tabular-nums }

/* Each stop draws its own station, and the line from there to the next one. */
li { --here: var(--between); --next: var(--between); position: relative; margin: 0; padding: 0 0 0.9rem 2rem }
li:first-child { --here: var(--origin) }
li:nth-last-child(2) { --next: var(--goal) }
li:last-child { --here: var(--goal); padding-bottom: 0 }

li::before, li::after { content: ""; position: absolute; box-sizing: border-box }
li::before { top: 10px; left: 8px; width: 4px; height: 100%; background: linear-gradient(var(--here), var(--next)) }
li::after { top: 0; left: 0; width: 20px; height: 20px; border: 4px solid var(--here); border-radius: 50%; background: var(--card) }
li:is(:first-child, :last-child)::after { background: var(--here) }
li:last-child::before { content: none }

/* Where there is room, the line runs across, and a long one goes on in the next row. */
@container (min-width: 28rem) {
  .route { display: flex; flex-wrap: wrap; row-gap: 1rem }
  li { flex: 1 1 7rem; min-width: 0; padding: 1.7rem 0.75rem 0 0 }
  li:last-child { flex: 0 0 8.5rem; padding-right: 0 }
  li::before { top: 8px; left: 10px; width: 100%; height: 4px; background: linear-gradient(to right, var(--here), var(--next)) }
}
