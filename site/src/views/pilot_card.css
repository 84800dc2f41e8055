.pilot-card { width: 58rem; max-width: calc(100vw - 1.5rem) }

.at-controls { color: var(--livery); font-weight: 700 }

@media print {
  button { display: none }
}
