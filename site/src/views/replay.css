/* There's room for two lines, so that the slider stays put when it leaves a slip. */
#replay-line { align-content: center; min-height: 2lh; outline: none }
.transport { display: flex; flex: 2 1 18rem; align-items: center; gap: 0.75rem }
.track { position: relative; display: flex; flex: 1; min-width: 0 }
.track input { flex: 1; min-width: 0; margin: 0 }
.transport select { width: auto }

.notation {
  display: flex;
  flex-wrap: wrap;
  justify-content: center;
  width: 100%;
  margin: 0;
  padding: 0;
  list-style: none;
}

.notation li {
  width: 1.25rem;
  margin: 0;
  border-radius: 0.25rem;
  color: var(--side);
  font-weight: bold;
  text-align: center;
}

.notation .current { background: var(--side); color: var(--night) }

@variant narrow {
  #replay-line { font-size: 0.85rem }
}

/* On a phone held sideways, a long bout mustn't push the ring out of the window. */
@variant sideways {
  #replay-line { flex-basis: 100%; min-height: 0 }
  .transport { flex-basis: 15rem; min-width: 0; gap: 0.5rem }
  .notation { max-height: 2lh; overflow-y: auto }
}

@variant smallest {
  .row button { padding-inline: 0.6rem; font-size: 0.85rem }
}

/* The lowest windows have no room for the row of heights. */
@variant lowest {
  .notation { display: none }
}

@media (forced-colors: active) {
  .notation .current { forced-color-adjust: none; background: Highlight; color: HighlightText }
}
