.frame { container-type: inline-size }
.route { margin: 0; padding: 0; list-style: none; font-size: var(--font-size) }
b { display: block; font-weight: 600; line-height: 1.3 }
small { color: var(--muted-foreground); font-variant-numeric: tabular-nums }

/* Each stop draws its own station, and the line from there to the next one. */
li { --here: var(--between); --next: var(--between); position: relative; margin: 0; padding: 0 0 0.9rem 2rem }
li:first-child { --here: var(--origin) }
li:nth-last-child(2) { --next: var(--goal) }
li:last-child { --here: var(--goal); padding-bottom: 0 }

li::before, li::after { content: ""; position: absolute; box-sizing: border-box }
li::before { top: 10px; left: 8px; width: 4px; height: 100%; background: linear-gradient(var(--here), var(--next)) }
li::after { top: 0; left: 0; width: 20px; height: 20px; border: 4px solid var(--here); border-radius: 50%; background: var(--card) }
li:is(:first-child, :last-child)::after { background: var(--here) }
li:last-child::before { content: none }

/* The line runs across only if all of it fits in one row. A query can't read a variable, so the frame's
   font size is a rem for each stop, and this asks for 6.5rem a stop. */
@container (min-width: 6.5em) {
  .route { display: flex }
  li { flex: 1 1 0; min-width: 0; padding: 1.7rem 0.75rem 0 0 }
  li:last-child { flex: 0 0 7rem; padding-right: 0 }
  li::before { top: 8px; left: 10px; width: 100%; height: 4px; background: linear-gradient(to right, var(--here), var(--next)) }
}
