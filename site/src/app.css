.controls {
  position: sticky;
  top: 0;
  z-index: 5;
  display: flex;
  flex-wrap: wrap;
  align-items: center;
  justify-content: space-between;
  gap: 0.4rem 1rem;
  padding: 0.5rem var(--gutter);
  border-bottom: 1px solid var(--border);
  background: var(--card);
}

main { padding: 1.25rem var(--gutter) }

footer {
  box-sizing: content-box;
  max-width: 48rem;
  padding: 1rem var(--gutter) 3rem;
  color: var(--muted-foreground);
  font-size: 0.8rem;
}

@media print {
  .controls { display: none }
}
