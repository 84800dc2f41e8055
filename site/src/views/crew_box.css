.box {
  display: flex;
  flex-direction: column;
  gap: 0.45rem;
  padding: 0.5rem 0.7rem 0.6rem;
  border: 1px solid var(--border);
  border-radius: 10px;
  background: var(--card);
}

.flown { border: 3px double var(--muted-foreground); background: none }
.flown header { flex-wrap: wrap; gap: 0 0.5rem }
.flown .time strong { color: var(--foreground) }

.pinned { border-color: var(--livery); box-shadow: 0 0 0 1px var(--livery) }
.pin { margin-inline: auto -0.35rem; color: var(--muted-foreground); font-weight: 400 }
.pin :global(svg) { rotate: 40deg; transition: rotate 150ms }
.pinned .pin { background: none; color: var(--livery); font-weight: 700 }
.pinned .pin :global(svg) { fill: currentColor; rotate: 0deg }

header { display: flex; align-items: center; gap: 0.5rem; min-height: 1.75rem }
h3 { color: var(--livery); font: 700 0.95rem var(--font-sans); overflow-wrap: anywhere }
.time, .fuel { color: var(--muted-foreground); white-space: nowrap }
footer { display: flex; flex-wrap: wrap; justify-content: space-between; font-size: 0.8rem }

.gauge {
  display: flex;
  height: 0.5rem;
  margin-top: auto;
  overflow: hidden;
  border-radius: 0.25rem;
  box-shadow: inset 0 0 0 1px var(--border);
}

.people { background: light-dark(#b3bcc6, #5b6673) }
.for-leg { background: #e9ac2f }
.reserve { background: repeating-linear-gradient(120deg, #e9ac2f 0 2px, #6f4a00 2px 4px) }
.extra { background: #a8700a }

.legend {
  display: flex;
  flex-wrap: wrap;
  gap: 0.2rem 1rem;
  margin: 0;
  padding: 0;
  color: var(--muted-foreground);
  font-size: 0.8rem;
}

.legend li { display: flex; align-items: center; gap: 0.35rem; margin: 0 }
.legend i { width: 1rem; height: 0.5rem; border-radius: 2px }
.legend :global(svg) { width: 0.9rem; height: 0.9rem }

@media print {
  .pin[aria-pressed="false"] { display: none }
}
