.cabin { display: grid; grid-template-columns: 1fr 1fr; gap: 0.35rem; container-type: inline-size }

.seat {
  position: relative;
  display: flex;
  flex-wrap: wrap;
  align-content: center;
  align-items: center;
  gap: 0 0.3rem;
  min-width: 0;
  min-height: 2.25rem;
  padding: 0.2rem 0.45rem;
  border: 1px solid transparent;
  border-radius: 10px 10px 4px 4px;
  background: color-mix(in srgb, var(--livery) 11%, var(--card));
  line-height: 1.15;
  text-align: start;
}

.seat :global(svg) { flex: none; width: 0.9rem; height: 0.9rem }
.seat small { margin-inline-start: auto; color: inherit; font-size: 0.7rem; white-space: nowrap }

/* If a seat is short of room, the weight drops to a second line before any word of a name is split. */
.name { flex: 1 1 min-content; min-width: 0; overflow-wrap: break-word; white-space: normal }
.flying { background: var(--livery); color: var(--card) }
.flying .name { font-weight: 700 }

.vacant {
  justify-content: center;
  border: 1px dashed var(--border);
  background: none;
  color: var(--muted-foreground);
  font-size: 0.75rem;
}

.seat:enabled { cursor: pointer }
.seat:enabled:hover { border-color: var(--livery) }
.seat:disabled { opacity: 1; cursor: default }
.refused { opacity: 0.5 }
.seat[aria-pressed="true"] { opacity: 1; box-shadow: 0 0 0 1px var(--card), 0 0 0 4px var(--beacon) }

.works::after {
  content: "✓";
  position: absolute;
  inset: -0.4rem -0.25rem auto auto;
  z-index: 1;
  width: 1rem;
  border-radius: 50%;
  outline: 2px solid var(--card);
  background: var(--success);
  color: var(--card);
  font: 700 0.7rem / 1rem var(--font-sans);
  text-align: center;
}

/* In a narrow cabin, the names need the room more than the weights do. A flown leg's weights stay,
   since she can't look them up anywhere else. */
@container (width < 15.5rem) {
  button.seat small { display: none }
}

/* A swap that's only being tried isn't part of the sheet. */
@media print {
  .refused { opacity: 1 }
  .works::after { content: none }
  .seat[aria-pressed="true"] { box-shadow: none }
}
