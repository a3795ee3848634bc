.score {
  position: absolute;
  z-index: 1;
  inset: 0.75rem 0.75rem auto;
  display: flex;
  justify-content: space-between;
  align-items: start;
  gap: 0.5rem;
}

.corner {
  display: grid;
  flex: none;
  gap: 0.5rem;
  width: 11rem;
  padding: 0.6rem 0.75rem;
  border: 2px solid #ffffff14;
  border-radius: 0.75rem;
  background: #170d24d8;
}

.corner.moving { border-color: var(--side) }
.billing { display: flex; justify-content: space-between; align-items: center }
h2 { color: var(--side); font-size: 1.3rem }
small { color: var(--faint); font-size: 0.75rem; white-space: nowrap }

.drops { display: flex; gap: 0.2rem }

.drops i {
  display: grid;
  place-content: center;
  width: 1.2rem;
  height: 1.2rem;
  border-radius: 50%;
  background: #ffffff14;
  color: #ffffff30;
  font: bold 0.7rem sans-serif;
}

.drops .dropped { background: var(--danger); color: var(--night) }

.heights { display: flex; flex-wrap: wrap; gap: 0.25rem; margin: 0; padding: 0; list-style: none }

.heights li {
  width: 2.1rem;
  margin: 0;
  border-radius: 0.35rem;
  background: var(--side);
  color: var(--night);
  font-size: 1.2rem;
  font-weight: bold;
  line-height: 1.8;
  text-align: center;
}

@media (prefers-reduced-motion: no-preference) {
  .heights li, .dropped { animation: arrive 0.35s ease-out }
}

@keyframes arrive {
  from { scale: 1.7; opacity: 0 }
}

/* Where the corners would cover the jugglers or their clubs, they go above the ring. */
@variant small-or-squarish {
  .score {
    position: static;
    display: grid;
    grid-template-columns: 1fr 1fr;
    gap: 0 0.4rem;
    padding: 0.4rem;
    background: var(--panel);
  }

  .corner { gap: 0.25rem; width: auto; min-width: 0; padding: 0.3rem 0.5rem }
  .heights { flex-wrap: nowrap; gap: 2px; min-width: 0 }
  .heights li { font-size: 1rem; line-height: 1.5 }
}

/* On a phone held sideways, the corners share the ring's narrow column. */
@variant sideways {
  .score { gap: 0.2rem; padding: 0.2rem }
  .corner { gap: 0.1rem; padding: 0.2rem 0.3rem }
  h2 { font-size: 1rem }
  small { font-size: 0.7rem }
  .heights li { font-size: 0.85rem }
}

/* A contrast theme has no faint colors, so a drop that's still to come is an empty circle. */
@media (forced-colors: active) {
  .corner { border-color: Canvas; background: Canvas }
  .corner.moving { border-color: Highlight; outline: 2px solid Canvas }
  .drops i { forced-color-adjust: none; border: 1px solid CanvasText; background: none; color: transparent }
  .drops .dropped { background: CanvasText; color: Canvas }
}
