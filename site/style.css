@import "stet/look";

/* The build works out the page's colors from this one. */
@palette { color: #24508f; gray: warm }

/* A move is drawn like a line on a transit map, from a blue station to an orange one. */
:root {
  --font-size: 15px;
  --font-heading: "Iowan Old Style", "Palatino Linotype", Charter, Georgia, "Liberation Serif", serif;
  --radius: 10px;
  --origin: light-dark(#24508f, #8db4f0);
  --between: light-dark(#86589e, #c3a0d8);
  --goal: light-dark(#bf4d12, #f5a068);
  --tint: light-dark(#f8f4ec, #211f1c);
}

h1 { font-size: 2.1rem; line-height: 1.15 }
h2, h3 { font-family: var(--font-heading) }
h2 { font-size: 1.4rem }
h3 { font-size: 1.25rem }
main { overflow-wrap: break-word }
.brand { font-family: var(--font-heading); font-size: 1.15rem }
.own-name { max-width: 10rem; overflow: hidden; text-overflow: ellipsis }
.count { min-width: 1.25rem; padding-inline: 0.3rem; border-radius: 1rem; font-size: 0.8rem; line-height: 1.25rem; font-weight: 600; text-align: center; color: var(--card); background: var(--goal) }
.stats { margin-bottom: 1.75rem }

dialog form > p { margin-bottom: 0 }
dialog textarea { min-height: 8rem }
input.short { max-width: 7rem }

/* Text that someone typed keeps its line breaks. */
.written { max-width: 75ch; white-space: pre-line; overflow-wrap: anywhere }

.part { margin-top: 2.25rem }
.cards { display: grid; grid-template-columns: minmax(0, 1fr); gap: 1rem; padding: 0; list-style: none }
.cards > li { margin: 0 }
.card-head { display: flex; flex-wrap: wrap; gap: 0.75rem; align-items: center }
.card-head > hgroup { flex: 1 1 12rem; gap: 0; min-width: 0 }
.card-head > hgroup > * { margin: 0 }
.card-head > .avatar { width: 2.8rem; height: 2.8rem; font-size: 1rem }

.with-aside { display: grid; grid-template-columns: minmax(0, 1fr) 22rem; gap: 1.5rem; align-items: start; max-width: none }

@media (max-width: 60rem) {
  .with-aside { grid-template-columns: minmax(0, 1fr) }
}

/* At these widths the links are still in the top bar, and need its room. */
@media (48rem < width < 72rem) {
  .own-name { display: none }
  .brand { flex: none; font-size: 0.85rem; line-height: 1.1; max-width: 9.5rem }
  .shell nav > a > svg { display: none }
  .shell nav:has(> :nth-child(6)) > a { padding-inline: 0.35rem; font-size: 0.85rem }
}

/* A coordinator's links leave no room for icons in the top bar. */
@media (width >= 72rem) {
  .shell nav:has(> :nth-child(5)) > a > svg { display: none }
}

@media (max-width: 48rem) {
  .brand { font-size: 1rem; line-height: 1.1 }
  nav > a { position: relative }
  .count { position: absolute; top: 0; inset-inline-start: calc(50% + 0.6rem) }
}

.sign-in { width: 100%; max-width: 24rem; margin-inline: auto }
.signed-out { visibility: hidden }
.sign-in-again { width: 26rem; border: 0; background: none; box-shadow: none }
.sign-in-again[open] { display: grid; gap: 1rem }
.sign-in-again > .row { order: -1 }
.sign-in-again::backdrop { background: var(--background) }
fieldset[name=code] { display: contents }
