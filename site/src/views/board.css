.board { position: relative; height: clamp(12.5rem, 28dvh, 16rem) }

/* From the bottom up, a click meets the slots, the halos, the clubs and the slots' numbers. So a
   slot mustn't have a translate or the like, which would keep its number down there with it. */
.slot, .halo { position: absolute; cursor: pointer }
.slot { min-height: 0; padding: 0; border-radius: 10px }

.slot::before {
  content: "";
  position: absolute;
  inset: 2px;
  border: 2px solid var(--mark, var(--cream));
  border-radius: 8px;
}

.slot:hover, .slot:focus-visible { background: #ffffff1c }
.slot:is(.crowds_self, .drops_self)::before { border-style: dashed }

.slot b {
  position: absolute;
  z-index: 2;
  top: 2px;
  left: 2px;
  padding: 0 0.4em;
  border-radius: 8px 0;
  background: var(--mark, var(--cream));
  color: var(--night);
  font-size: 0.95rem;
  line-height: 1.35;
}

.halo { translate: -50% -50%; max-width: 4rem; height: 17%; border: 2px dotted var(--faint); border-radius: 2rem }
.club:hover .halo { background: #ffffff1c }
.halo.picked { border: 2px solid white; box-shadow: 0 0 12px #ffffff90 }

/* A club leans out of its halo, so its own shape lies unseen over every halo and slot. */
.club svg { position: absolute; z-index: 1; inset: 0; width: 100%; height: 100%; pointer-events: none }
.club path { fill: none; stroke-linejoin: round; cursor: pointer; pointer-events: all; -webkit-tap-highlight-color: transparent }

/* Chromium moves a tap to whichever target fits the finger best. As the canvas fits any finger,
   making it a target too keeps a tap where it fell. */
#board:active { cursor: default }

/* A finger may still miss a slot by a little, since the cells on both sides of it are empty. */
@media (pointer: coarse) {
  .slot::after { content: ""; position: absolute; inset: 0 -0.35rem }
}

@variant narrow {
  .slot b { top: -2px; left: -4px; padding: 0 0.3em; border-radius: 5px; font-size: 0.75rem }
}

@variant sideways {
  .board { grid-column: 2; height: auto; container-type: size }
  .slot b { top: 0 }
}

/* A contrast theme replaces every color but a canvas's. The board's marks lie on its canvas, so
   they keep theirs. */
@media (forced-colors: active) {
  .board { forced-color-adjust: none; background: var(--panel) }
  .slot { border: none }
  .slot.attack::before { border: 4px double var(--mark) }
}
