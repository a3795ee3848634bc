.try { grid-column: 1 / -1 }
.goal { flex-wrap: nowrap; gap: 0.5rem; min-height: 0; padding-block: 0.25rem }
.goal p { flex: 1; outline: none }
.goal strong { color: var(--side) }
.goal button { flex: none }
.met { --mark: var(--good) }
.missed { --mark: var(--danger) }

@variant small {
  .goal { padding-block: 0.15rem; font-size: 0.85rem; line-height: 1.2 }
}
