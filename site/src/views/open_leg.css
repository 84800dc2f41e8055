.open {
  display: flex;
  flex-wrap: wrap;
  align-items: center;
  gap: 0.75rem 1rem;
  padding: 1rem;
  border: 1.5px dashed var(--warning-mark);
  border-radius: 10px;
  background: var(--warning-soft);
}

.open > :global(svg), .why strong { color: var(--warning) }
.why { flex: 1 1 14rem }
button { max-width: 100%; border: 1px solid var(--warning-mark); background: var(--card); white-space: normal }

@media print {
  button { display: none }
}
