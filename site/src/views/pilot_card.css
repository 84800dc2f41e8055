.pilot-card { width: 58rem; max-width: calc(100vw - 1.5rem) }

small { display: block; font-weight: 400 }
.at-controls { color: var(--livery); font-weight: 700 }

@media print {
  button { display: none }
}
