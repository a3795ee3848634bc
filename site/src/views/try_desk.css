.try { grid-column: 1 / -1 }
.goal { flex-wrap: nowrap; gap: 0.5rem; min-height: 0; padding-block: 0.25rem }
.goal p { flex: 1; outline: none }
.goal strong { color: var(--side) }
.goal button { flex: none }
.met { --mark: #a4e84f }
.missed { --mark: var(--alarm) }

@media (max-width: 56rem), (orientation: landscape) and (max-height: 34rem) {
  .goal { padding-block: 0.15rem; font-size: 0.85rem; line-height: 1.2 }
}
