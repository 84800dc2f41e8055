.leg { display: flex; flex: 1; align-items: center; gap: 0.75rem }
.route { display: grid; flex: 1; overflow-wrap: anywhere }
small { color: var(--muted-foreground) }
