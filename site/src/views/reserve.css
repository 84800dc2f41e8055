.reserve-field {
  display: flex;
  align-items: center;
  gap: 0.6rem;
  padding: 0.6rem 1.1rem;
  border: 1px solid var(--border);
  border-radius: 12px;
  background: var(--card);
}

label { flex: 1; margin: 0 }
.input { width: 6rem }
input { min-width: 0; font-weight: 700; text-align: end }

@media print {
  .reserve-field { display: none }
}
