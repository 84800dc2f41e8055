.dragged {
  position: fixed;
  z-index: 10;
  padding: 0.35rem 0.8rem;
  border-radius: 10px;
  background: var(--beacon);
  box-shadow: 0 4px 14px #0005;
  color: var(--night);
  font-weight: 700;
  pointer-events: none;
  translate: -50% -130%;
}
