.call-sign { color: var(--livery) }
