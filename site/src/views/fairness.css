aside {
  display: grid;
  gap: 0.7rem;
  padding: 1rem 1.1rem;
  border: 1px solid var(--border);
  border-radius: 12px;
  background: var(--card);
  break-inside: avoid;
}

dl { display: flex; gap: 1.75rem; margin: 0 }
dt { color: var(--muted-foreground); font-size: 0.8rem; font-weight: 400 }
dd { margin: 0; font-size: 1.3rem; font-weight: 700 }
p { font-size: 0.8rem }

ul {
  display: grid;
  grid-template-columns: fit-content(6rem) 1fr auto;
  gap: 0.3rem 0.6rem;
  margin: 0;
  padding: 0;
}

.share { display: grid; grid-column: 1 / -1; grid-template-columns: subgrid; align-items: center; margin: 0 }
.who { justify-content: start; text-align: start; white-space: normal; overflow-wrap: anywhere }
.total { font-size: 0.8rem; text-align: end; white-space: nowrap }
.has-left { font-size: 0.75rem; font-weight: 700; white-space: nowrap }
.split-total { grid-column: 2 / -1; color: var(--muted-foreground); font-size: 0.75rem }
.bar { position: relative; display: flex; min-width: 0; height: 1.35rem }
.bar i { position: absolute; inset-block: -0.25rem; border-left: 1.5px solid var(--foreground) }

.flight {
  overflow: hidden;
  border-right: 2px solid var(--card);
  border-radius: 4px;
  background: var(--livery);
  color: var(--card);
  font-size: 0.7rem;
  line-height: 1.35rem;
  text-align: center;
}

.flown {
  background: repeating-linear-gradient(135deg, color-mix(in srgb, var(--livery) 40%, var(--card)) 0 2px, var(--card) 2px 5px);
  box-shadow: inset 0 0 0 1.5px var(--livery);
  color: var(--foreground);
  font-weight: 700;
}

.change {
  position: absolute;
  inset: 0 -0.3rem 0 auto;
  padding: 0 0.4rem;
  border-radius: 1rem;
  outline: 2px solid var(--card);
  background: var(--beacon);
  color: var(--night);
  font-size: 0.8rem;
  line-height: 1.35rem;
}

@media print {
  .tip, .change { display: none }
  .who { color: inherit; text-decoration: none }
}
