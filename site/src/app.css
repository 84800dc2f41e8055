main { padding: 1.25rem var(--gutter) }

footer {
  box-sizing: content-box;
  max-width: 48rem;
  padding: 1rem var(--gutter) 3rem;
  color: var(--muted-foreground);
  font-size: 0.8rem;
}
