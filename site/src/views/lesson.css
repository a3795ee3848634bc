.drop { --mark: var(--danger) }
.slip { --mark: var(--risky) }
.saving { --mark: var(--good) }
.sign { color: var(--mark); font-weight: bold }
.sentence { display: inline-block }

/* Both moves may be to one slot, so each has its own corner, and the slip's frame goes inside. */
.frame { position: absolute; translate: -50% -50% }
.frame::before { content: ""; position: absolute; inset: 0; border: 2px solid var(--mark); border-radius: 9px }
.frame.slip::before { inset: 3px; border-style: dashed; border-radius: 6px }

.frame b {
  position: absolute;
  z-index: 1;
  padding: 0 0.3em;
  border-radius: 5px;
  background: var(--mark);
  color: var(--night);
  font-size: clamp(0.7rem, 1.2vw, 0.95rem);
  line-height: 1.2;
  white-space: nowrap;
}

.frame.slip b { top: 0; left: -4px }
.frame.saving b { right: 0; bottom: 0 }

/* Sideways, a low lane still has to hold both, and a wait's label mustn't reach the lane's name. */
@variant sideways {
  .frame b { font-size: min(clamp(0.7rem, 1.2vw, 0.95rem), 8.5cqh) }
  .frame.saving.waiting b { right: auto; left: -4px }
}
