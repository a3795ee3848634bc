.legend {
  display: flex;
  flex-wrap: wrap;
  justify-content: center;
  gap: 0.1rem 1.1rem;
  margin: 0.5rem 0 0;
  padding: 0;
  color: var(--faint);
  font-size: 0.78rem;
}

.legend li { display: flex; align-items: center; gap: 0.35rem; margin: 0 }

.legend i {
  width: 1.1rem;
  height: 0.8rem;
  border: 2px solid var(--mark, var(--cream));
  border-radius: 3px;
}

.legend .drops_self { border-style: dashed }
.legend .trouble { border: none; background: var(--trouble) }
.legend .pickable { border-style: dotted; border-radius: 1rem }

@variant sideways {
  .legend { grid-column: 1 / -1; column-gap: 1vw; margin-top: 0.2rem; font-size: min(0.78rem, 1.65vw) }
}

/* The lowest windows have no room for it under a try. */
@variant lowest {
  .legend.under-try { display: none }
}

/* The board keeps its own colors in a contrast theme, so the samples of its marks do too. */
@media (forced-colors: active) {
  .legend i, .legend :global(.kick-up) {
    forced-color-adjust: none;
    background: var(--panel);
    box-shadow: 0 0 0 2px var(--panel);
  }

  .legend .attack { border: 4px double var(--mark) }
}
