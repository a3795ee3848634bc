/* Tailwind is here only for @custom-variant, which names a condition for every sheet. The build
   turns each use into a plain @media rule. The rest of Tailwind would restyle the page, so this
   takes just its theme, and @theme empties that. */
@import "tailwindcss/theme";
@import "stet/look";

@theme { --*: initial }
@palette { color: #a06bff }

@custom-variant narrow (@media (max-width: 56rem));
@custom-variant sideways (@media (orientation: landscape) and (max-height: 34rem));

/* These two are kinds of sideways window. */
@custom-variant smallest {
  @variant sideways { @media (max-height: 23rem), (max-width: 41rem) { @slot; } }
}

@custom-variant lowest {
  @variant sideways { @media (max-height: 21.5rem) { @slot; } }
}

@custom-variant small {
  @variant narrow { @slot; }
  @variant sideways { @slot; }
}

@custom-variant small-or-squarish {
  @variant small { @slot; }
  @media (max-width: 74rem) and (max-aspect-ratio: 5 / 4) { @slot; }
}

:root {
  /* colors.stet has these too, for the canvases, and colors.tests checks that they agree. */
  --gold: #ffc247;
  --teal: #45dcc8;
  --danger: #ff5d5d;
  --trouble: #a3203a;
  --cream: #fdf3df;
  --night: #170d24;

  --good: #a4e84f;
  --risky: #ff9d4d;
  --faint: #fdf3dfb0;
  --divider: #ffffff18;
  --panel: #221433;
  --strip: #120a1c;
  --font-size: 15px;
  --font-heading: "Iowan Old Style", Georgia, "Liberation Serif", serif;
}

body { background: var(--night); color: var(--cream) }
h2, h3 { font-family: var(--font-heading) }
h1, h2, p { margin-block: 0 }
.home { --side: var(--gold) }
.away { --side: var(--teal) }
button.primary { background: var(--gold); border-color: var(--gold); color: var(--night) }

main {
  display: flex;
  flex-direction: column;
  max-width: 78rem;
  min-height: min(100dvh, 62rem);
  margin: auto;
  padding: 0 1rem 0.75rem;
  background: none;
  color: inherit;
}

main > header { display: flex; align-items: center; gap: 0.25rem; min-height: 3.25rem }
h1 { margin-inline-end: auto; font-size: 1.6rem; white-space: nowrap }
h1 em { position: relative; top: -0.16em; color: var(--gold) }
canvas { position: absolute; inset: 0; width: 100%; height: 100% }

.arena {
  position: relative;
  display: flex;
  flex: 1 0 auto;
  flex-direction: column;
  overflow: hidden;
  border-radius: 1rem 1rem 0 0;
}

.stage { display: flex; flex: 1; flex-direction: column; min-height: 12rem }
.picture { position: relative; flex: 1 }
.table { background: var(--panel); border-radius: 0 0 1rem 1rem; outline: none }

.commentary {
  align-content: center;
  height: 2rem;
  padding-inline: 0.5rem;
  background: var(--strip);
  line-height: 1.2;
  text-align: center;
}

.board { position: relative; height: clamp(12.5rem, 28dvh, 16rem) }

/* From the bottom up, a click meets the slots, the halos, the clubs and the slots' numbers. So a
   slot mustn't have a translate or the like, which would keep its number down there with it. */
.slot, .halo { position: absolute; cursor: pointer }
.slot { --mark: var(--cream); min-height: 0; padding: 0; border-radius: 10px }

.slot::before {
  content: "";
  position: absolute;
  inset: 2px;
  border: 2px solid var(--mark);
  border-radius: 8px;
}

.slot:hover, .slot:focus-visible { background: #ffffff1c }
.attack, .slot.attack { --mark: var(--good) }
:is(.crowds_self, .drops_self), .slot:is(.crowds_self, .drops_self) { --mark: var(--risky) }
.slot:is(.crowds_self, .drops_self)::before { border-style: dashed }

.slot b {
  position: absolute;
  z-index: 2;
  top: 2px;
  left: 2px;
  padding: 0 0.4em;
  border-radius: 8px 0;
  background: var(--mark);
  color: var(--night);
  font-size: 0.95rem;
  line-height: 1.35;
}

.halo { translate: -50% -50%; max-width: 4rem; height: 17%; border: 2px dotted var(--faint); border-radius: 2rem }
.hinted { box-shadow: 0 0 14px 4px var(--gold) }
.club:hover .halo { background: #ffffff1c }
.halo.picked { border: 2px solid white; box-shadow: 0 0 12px #ffffff90 }

/* A club leans out of its halo, so its own shape lies unseen over every halo and slot. */
.club svg { position: absolute; z-index: 1; inset: 0; width: 100%; height: 100%; pointer-events: none }
.club path { fill: none; stroke-linejoin: round; cursor: pointer; pointer-events: all; -webkit-tap-highlight-color: transparent }

/* Chromium moves a tap to whichever target fits the finger best. As the canvas fits any finger,
   making it a target too keeps a tap where it fell. */
#board:active { cursor: default }

/* A finger may still miss a slot by a little, since the cells on both sides of it are empty. */
@media (pointer: coarse) {
  .slot::after { content: ""; position: absolute; inset: 0 -0.35rem }
}

.desk {
  display: flex;
  flex-wrap: wrap;
  align-items: center;
  gap: 0.5rem 1rem;
  min-height: 4.25rem;
  padding: 0.5rem 1rem;
  border-top: 1px solid var(--divider);
}

/* The height is fixed, so that a longer prompt can't move the board from under the pointer. */
.turn { flex-wrap: nowrap; height: 4.25rem }
.choices { flex-wrap: nowrap; max-width: 60%; padding: 3px; overflow-x: auto }
.choices button { flex: none }

.prompt { flex: 1 1 16rem }
.prompt strong { color: var(--mark, var(--side)) }
.swatch { width: 0.75rem; height: 0.75rem; border-radius: 50% }
.desk button:not(.primary, .ghost) { background: #ffffff12 }
.desk .choices [aria-pressed="true"] { border-color: var(--cream); background: #ffffff24 }

/* Clubs fly all over the picture, so words go below it. Either caption takes the same room. */
.caption { background: var(--strip); line-height: 1.2; text-align: center }
.caption p { align-content: center; width: fit-content; min-height: 2.4em; margin-inline: auto }
.banner strong { margin-inline-end: 0.2em; color: var(--side); font: bold 1.8em / 1 var(--font-heading) }
.stamp { font-weight: bold; letter-spacing: 0.2em; text-transform: uppercase }

@variant narrow {
  main { padding-inline: 0.4rem }
  main > header { gap: 0 }
  main > header button { padding-inline: 0.55rem }
  h1 { font-size: 1.3rem }
  .commentary { height: 2.4rem; font-size: 0.85rem }
  .slot b { top: -2px; left: -4px; padding: 0 0.3em; border-radius: 5px; font-size: 0.75rem }
  .desk { padding-inline: 0.6rem }
  .turn { flex-direction: column; align-items: stretch; gap: 0; height: 6.5rem }
  .turn .prompt { flex: 1; min-height: 0; font-size: 0.85rem }
  .choices { max-width: none }
  .choices button { padding-inline: 0.5rem; font-size: 0.8rem }
}

/* A phone held sideways has the ring beside the board, which takes whatever height is left. */
@variant sideways {
  main:has(.board) {
    display: grid;
    grid-template: auto auto minmax(6.5rem, 1fr) auto auto / minmax(18rem, 3fr) minmax(0, 5fr);
    padding: 0 0.4rem 0.2rem;
  }

  main > header { grid-column: 1 / -1; min-height: 2.75rem }
  .arena:has(.score) { grid-area: 2 / 1 / 4 / 2; border-top-right-radius: 0 }
  .score + .stage { min-height: 0 }

  /* The table lies under the arena too, so that its buttons get the window's whole width. */
  .table:has(.board) {
    display: grid;
    grid-area: 2 / 1 / 5 / 3;
    grid-template: subgrid / subgrid;
    border-radius: 1rem;
  }

  .commentary { grid-column: 2; height: auto; min-height: 2rem; border-top-right-radius: 1rem; font-size: 0.8rem }
  .board { grid-column: 2; height: auto; container-type: size }
  .slot b { top: 0 }
  .desk { grid-column: 1 / -1; min-height: 0; padding: 0.25rem 0.6rem; row-gap: 0.25rem }
  .turn { flex-direction: column; align-items: stretch; gap: 0; height: 5rem }
  .prompt { flex-basis: 9rem; font-size: 0.85rem; line-height: 1.2 }
  .turn .prompt { flex: 1; align-content: center }
  .choices { gap: 0.25rem; max-width: none }
  .choices button { gap: 0.35em; padding-inline: 0.5em; font-size: min(0.8rem, 1.65vw) }
}

/* A narrower one has room for a second line over the buttons. */
@variant sideways {
  @media (max-width: 48rem) { .turn { height: 5.75rem } }
}

/* The smallest phones get lower controls than a touch screen otherwise has. */
@variant smallest {
  main:has(.board) > header { min-height: 2.125rem }
  main:has(.board) :is(header, .desk) :is(button, select, input) { min-height: 0; height: 2rem; padding-block: 0 }
  .desk { padding-block: 0.125rem; column-gap: 0.5rem }
  .desk > .row:not(.choices) button { padding-inline: 0.6rem; font-size: 0.85rem }
  .turn { height: 4.75rem }
}

/* The lowest have no room for a replay's row of heights, or for a try's key. */
@variant lowest {
  main .desk .notation, main:has(.try) .legend { display: none }
}

/* A small picture can spare only a line. */
@variant small {
  .caption { font-size: 0.8rem }
  .caption p { min-height: 1.7em }
  .banner strong { font-size: 1.3em }
}

/* A contrast theme replaces every color but a canvas's. The board's marks lie on its canvas, so
   they keep theirs, and the key's samples of them do too. */
@media (forced-colors: active) {
  .board, .swatch { forced-color-adjust: none }
  .board { background: var(--panel) }
  .slot { border: none }
  .slot.attack::before { border: 4px double var(--mark) }
  .swatch { outline: 1px solid }
  .desk .choices [aria-pressed="true"] { border-color: Highlight; background: Highlight }
}
