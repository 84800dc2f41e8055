@media (width < 38rem) {
  .row { flex: 1 1 100%; gap: 0.1rem }
  .primary { margin-inline-start: auto }
}
