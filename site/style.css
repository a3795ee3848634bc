/* Tailwind is here only for @custom-variant, which names a condition for every sheet. The build
   turns each use into a plain @media rule. The rest of Tailwind would restyle the page, so this
   takes just its theme, and @theme empties that. */
@import "tailwindcss/theme";
@import "stet/look";

@theme { --*: initial }
@palette { color: #a06bff }

@custom-variant narrow (@media (max-width: 56rem));
@custom-variant sideways (@media (orientation: landscape) and (max-height: 34rem));

/* These two are kinds of sideways window. */
@custom-variant smallest {
  @variant sideways { @media (max-height: 23rem), (max-width: 41rem) { @slot; } }
}

@custom-variant lowest {
  @variant sideways { @media (max-height: 21.5rem) { @slot; } }
}

@custom-variant small {
  @variant narrow { @slot; }
  @variant sideways { @slot; }
}

@custom-variant small-or-squarish {
  @variant small { @slot; }
  @media (max-width: 74rem) and (max-aspect-ratio: 5 / 4) { @slot; }
}

:root {
  /* colors.stet has these too, for the canvases, and colors.tests checks that they agree. */
  --gold: #ffc247;
  --teal: #45dcc8;
  --danger: #ff5d5d;
  --trouble: #a3203a;
  --cream: #fdf3df;
  --night: #170d24;

  --good: #a4e84f;
  --risky: #ff9d4d;
  --faint: #fdf3dfb0;
  --divider: #ffffff18;
  --panel: #221433;
  --strip: #120a1c;
  --font-size: 15px;
  --font-heading: "Iowan Old Style", Georgia, "Liberation Serif", serif;
}

body { background: var(--night); color: var(--cream) }
h2, h3 { font-family: var(--font-heading) }
h1, h2, p { margin-block: 0 }
.home { --side: var(--gold) }
.away { --side: var(--teal) }
button.primary { background: var(--gold); border-color: var(--gold); color: var(--night) }

main {
  display: flex;
  flex-direction: column;
  max-width: 78rem;
  min-height: min(100dvh, 62rem);
  margin: auto;
  padding: 0 1rem 0.75rem;
  background: none;
  color: inherit;
}

main > header { display: flex; align-items: center; gap: 0.25rem; min-height: 3.25rem }
h1 { margin-inline-end: auto; font-size: 1.6rem; white-space: nowrap }
h1 em { position: relative; top: -0.16em; color: var(--gold) }
canvas { position: absolute; inset: 0; width: 100%; height: 100% }

.arena {
  position: relative;
  display: flex;
  flex: 1 0 auto;
  flex-direction: column;
  overflow: hidden;
  border-radius: 1rem 1rem 0 0;
}

.table { background: var(--panel); border-radius: 0 0 1rem 1rem; outline: none }

.commentary {
  align-content: center;
  height: 2rem;
  padding-inline: 0.5rem;
  background: var(--strip);
  line-height: 1.2;
  text-align: center;
}

/* A move's verdict has one color on its slot, in the line under the board and in the key. */
.attack { --mark: var(--good) }
.crowds_self, .drops_self { --mark: var(--risky) }

/* A turn, a try and a replay each have a desk under the board, with its line and its buttons. */
.desk {
  display: flex;
  flex-wrap: wrap;
  align-items: center;
  gap: 0.5rem 1rem;
  min-height: 4.25rem;
  padding: 0.5rem 1rem;
  border-top: 1px solid var(--divider);
}

.prompt { flex: 1 1 16rem }
.prompt strong { color: var(--mark, var(--side)) }
.desk button:not(.primary, .ghost) { background: #ffffff12 }

dialog { max-width: none; background: var(--panel); color: var(--cream) }
dialog .top { display: flex; justify-content: space-between; align-items: center; margin-bottom: 0.5rem }
dialog .top h2 { font-size: 1.7rem }

@variant narrow {
  main { padding-inline: 0.4rem }
  main > header { gap: 0 }
  main > header button { padding-inline: 0.55rem }
  h1 { font-size: 1.3rem }
  .commentary { height: 2.4rem; font-size: 0.85rem }
  .desk { padding-inline: 0.6rem }
}

/* A phone held sideways has the ring beside the board, which takes whatever height is left. */
@variant sideways {
  main:has(.board) {
    display: grid;
    grid-template: auto auto minmax(6.5rem, 1fr) auto auto / minmax(18rem, 3fr) minmax(0, 5fr);
    padding: 0 0.4rem 0.2rem;
  }

  main > header { grid-column: 1 / -1; min-height: 2.75rem }
  .arena:has(.score) { grid-area: 2 / 1 / 4 / 2; border-top-right-radius: 0 }

  /* The table lies under the arena too, so that its buttons get the window's whole width. */
  .table:has(.board) {
    display: grid;
    grid-area: 2 / 1 / 5 / 3;
    grid-template: subgrid / subgrid;
    border-radius: 1rem;
  }

  .commentary { grid-column: 2; height: auto; min-height: 2rem; border-top-right-radius: 1rem; font-size: 0.8rem }
  .desk { grid-column: 1 / -1; min-height: 0; padding: 0.25rem 0.6rem; row-gap: 0.25rem }
  .prompt { flex-basis: 9rem; font-size: 0.85rem; line-height: 1.2 }
}

/* The smallest phones get lower controls than a touch screen otherwise has. */
@variant smallest {
  main:has(.board) > header { min-height: 2.125rem }
  main:has(.board) :is(header, .desk) :is(button, select, input) { min-height: 0; height: 2rem; padding-block: 0 }
  .desk { padding-block: 0.125rem; column-gap: 0.5rem }
}
