.hinted { box-shadow: 0 0 14px 4px var(--gold) }
