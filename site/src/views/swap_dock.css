.dock {
  position: fixed;
  inset: auto var(--gutter) 0.75rem;
  z-index: 4;
  display: flex;
  flex-wrap: wrap;
  align-items: end;
  justify-content: end;
  gap: 0.6rem 1rem;
  padding: 0.9rem 1.1rem;
  border: 2px solid var(--foreground);
  border-radius: 14px;
  background: var(--popover);
  box-shadow: 0 8px 40px #0005;
}

/* A seat that someone is being dragged to may be underneath. */
.faded { opacity: 0 }

.outcome { display: grid; flex: 1 1 20rem; gap: 0.2rem }
h2 { font-size: 1.2rem }
p { display: flex; gap: 0.5rem }
p :global(svg) { flex: none; width: 1rem; height: 1lh }

/* This leaves the chart in view. */
@media (width >= 68rem) {
  .dock { margin-right: 23.5rem }
}

@media print {
  .dock { display: none }
}
