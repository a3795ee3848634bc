.labels { font: 700 12px / 1 system-ui, sans-serif; white-space: nowrap; user-select: none }
.labels > span { position: absolute; translate: -50% -50% }
.column { color: var(--faint) }
.lane { display: flex; flex-direction: column; align-items: center; gap: 1px; color: var(--side) }
.kick-up { flex: none; width: 1.6rem }
.lane .kick-up { width: clamp(1.6rem, 4vw, 2.5rem) }

/* Sideways, the board may be so small that its words would meet. */
@variant sideways {
  .labels { font-size: min(12px, 3.6cqw, 8.5cqh) }
}
