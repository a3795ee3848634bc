.labels { font: 700 12px / 1 system-ui, sans-serif; white-space: nowrap; user-select: none }
.labels > span { position: absolute; translate: -50% -50% }
.column { color: #fdf3dfb0 }
.lane { color: var(--side) }
