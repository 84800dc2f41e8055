nav {
  display: flex;
  align-items: end;
  width: 100%;
  padding: 0.6rem 0 0.2rem 0.3rem;
  overflow-x: auto;
  scrollbar-color: #6f9bbf transparent;
  scrollbar-width: thin;
}

.hop { display: grid; flex-basis: 4.75rem; flex-shrink: 0; grid-template-columns: 100%; gap: 0; min-width: 0; color: #8fb9dc }
.hop:hover { background: none; color: white }
.is-open { color: var(--beacon) }
.is-flown { color: #8fe0b4 }

.arc {
  display: grid;
  justify-content: center;
  height: 1.7rem;
  border: 1.5px solid;
  border-bottom: 0;
  border-radius: 50% 50% 0 0 / 100% 100% 0 0;
}

.arc :global(svg) { width: 1.05rem; height: 1.05rem; margin-top: -0.56rem; fill: currentColor; rotate: 45deg }
.is-open .arc { border-style: dashed }
.is-flown .arc { border-width: 3px }
.is-open :global(svg), .is-flown :global(svg) { margin-top: 0.3rem; fill: none; rotate: none }

.place {
  flex: none;
  margin: -0.2rem 0 0 -0.25rem;
  padding: 0.7rem 0.4rem 0 0;
  overflow: hidden;
  background: radial-gradient(circle at 0.28rem 0.28rem, white 0.22rem, transparent 0.28rem);
  color: #dce9f4;
  font-size: 0.75rem;
  line-height: 1.3;
  text-align: start;
  text-overflow: ellipsis;
  white-space: nowrap;
}

@media print {
  nav { display: none }
}
