header {
  display: flex;
  flex-wrap: wrap;
  align-items: center;
  justify-content: space-between;
  gap: 1rem 2rem;
  padding: 1.4rem var(--gutter) 1rem;
  background: linear-gradient(170deg, var(--night) 30%, #1d4d73);
  color: white;
}

hgroup p { color: #b4cde2; font-size: 0.75rem; letter-spacing: 0.14em; text-transform: uppercase }
h1 { font-size: clamp(1.5rem, 3vw, 2.1rem); font-weight: 500; overflow-wrap: anywhere }

.stamp {
  padding: 0.35rem 0.8rem;
  border: 2px solid;
  border-radius: 6px;
  color: var(--beacon);
  font-size: 0.85rem;
  rotate: -1.5deg;
}

.stamp strong { letter-spacing: 0.12em; text-transform: uppercase }

@media print {
  header { padding-top: 0.5rem; background: none }
  header, hgroup p, .stamp { color: black }
}
