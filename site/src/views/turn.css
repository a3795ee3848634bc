/* The height is fixed, so that a longer prompt can't move the board from under the pointer. */
.turn { flex-wrap: nowrap; height: 4.25rem }
.choices { flex-wrap: nowrap; max-width: 60%; padding: 3px; overflow-x: auto }
.choices :global(button) { flex: none }
.turn .choices [aria-pressed="true"] { border-color: var(--cream); background: #ffffff24 }
.swatch { width: 0.75rem; height: 0.75rem; border-radius: 50% }

@variant small {
  .turn { flex-direction: column; align-items: stretch; gap: 0 }
  .turn :global(.prompt) { flex: 1; font-size: 0.85rem }
  .choices { max-width: none }
}

@variant narrow {
  .turn { height: 6.5rem }
  .turn :global(.prompt) { min-height: 0 }
  .choices :global(button) { padding-inline: 0.5rem; font-size: 0.8rem }
}

@variant sideways {
  .turn { height: 5rem }
  .turn :global(.prompt) { align-content: center }
  .choices { gap: 0.25rem }
  .choices :global(button) { gap: 0.35em; padding-inline: 0.5em; font-size: min(0.8rem, 1.65vw) }

  /* A narrower window has room for a second line over the buttons. */
  @media (max-width: 48rem) { .turn { height: 5.75rem } }
}

@variant smallest {
  .turn { height: 4.75rem }
}

@media (forced-colors: active) {
  .swatch { forced-color-adjust: none; outline: 1px solid }
  .turn .choices [aria-pressed="true"] { border-color: Highlight; background: Highlight }
}
