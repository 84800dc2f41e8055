.landing { gap: 0.25rem; margin-inline-start: auto }
small { overflow-wrap: anywhere }

@media print {
  .landing { display: none }
}
