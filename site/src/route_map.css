figure { margin: 0 }
figcaption { margin-top: 0.75rem; text-align: center }

.map {
  display: grid; align-items: center;
  grid-template: "origin out lines in goal" auto / fit-content(10rem) 5rem minmax(0, 1fr) 5rem fit-content(10rem);
}
b { padding-inline: 1.4rem; font-family: var(--font-heading); font-size: 1.2rem; line-height: 1.15 }
.origin { grid-area: origin; color: var(--origin); text-align: end }
.goal { grid-area: goal; color: var(--goal) }

/* The second fan is the first one's mirror image. */
.fan { position: relative; align-self: stretch }
.out { grid-area: out; color: var(--origin) }
.in { grid-area: in; color: var(--goal); scale: -1 1 }
.fan::after { content: ""; position: absolute; top: 50%; left: 0; width: 1.5rem; height: 1.5rem; border-radius: 50%; background: currentColor; translate: -50% -50% }
svg { position: absolute; width: 100%; height: 100%; overflow: visible }
path { fill: none; stroke: currentColor; vector-effect: non-scaling-stroke }

.lines { display: grid; grid-area: lines; grid-auto-rows: 1fr; grid-template-columns: minmax(0, 1fr) }
.line { position: relative; display: flex; align-items: center; min-height: 3.25rem; border-radius: 0.5rem }
.line:hover { background: var(--tint) }
.rail { position: absolute; inset-inline: 0; top: 50%; translate: 0 -50%; background: linear-gradient(to right, var(--origin), var(--between), var(--goal)) }
.stations { position: relative; display: flex; flex: 1; gap: 0.25rem; align-items: center; justify-content: space-evenly; min-width: 0; padding-inline-end: 4.25rem }
.station { min-width: 0; padding: 0.2rem 0.8rem; border: 2px solid var(--between); border-radius: 1rem; background: var(--card); font-weight: 500; line-height: 1.25; text-align: center; white-space: normal }
.aside { flex: none; color: var(--muted-foreground); font-size: 0.875em; font-style: italic; font-weight: 400; line-height: 1.2; translate: 0 calc(-50% - 6px) }
small { position: absolute; right: 0.25rem; bottom: calc(50% + 6px); color: var(--muted-foreground); line-height: 1.2 }
.dimmed { opacity: 0.25 }

@media (max-width: 50rem) {
  .map { grid-template: "origin origin goal goal" auto "out lines lines in" auto / 1.5rem minmax(0, 1fr) minmax(0, 1fr) 1.5rem }
  b { padding: 0 }
  .origin { text-align: start }
  .goal { text-align: end }
  .fan::after { width: 1rem; height: 1rem }
  .line { min-height: 4rem }
  .stations { padding-inline-end: 3.1rem; gap: 2px }
  .station { min-width: auto; padding-inline: 0.2rem; border-radius: 0.6rem; font-size: 0.7rem }
  .aside { font-size: 0.7rem }
  small { right: -0.25rem; font-size: 0.7rem }
}
