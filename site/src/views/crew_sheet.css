.sheet { display: grid; gap: 1.5rem; align-items: start }
.summary { display: grid; gap: 0.75rem }

@media screen and (width >= 68rem) {
  .sheet { grid-template-columns: 1fr 22rem }
  .summary { position: sticky; top: 4.25rem; order: 1; max-height: calc(100dvh - 5rem); overflow: auto }
}

.legs { display: grid; gap: 1.5rem; min-width: 0 }
.legs:has(:global(.dock)) { padding-bottom: 8rem }
.guide { display: flex; flex-wrap: wrap; justify-content: space-between; gap: 0.3rem 1rem }
.setup + .sheet { margin-top: 1.5rem }

section {
  display: flex;
  flex-wrap: wrap;
  gap: 0.5rem 1rem;
  break-inside: avoid;
  scroll-margin: 7rem;
  outline: none;
}

.boxes, section > :global(.open) { width: 100% }
header { display: flex; flex: 1 1 auto; flex-wrap: wrap; align-items: center; gap: 0 0.6rem }
h2 { font-size: 1.2rem; overflow-wrap: anywhere }

.leg-number {
  display: grid;
  place-items: center;
  width: 1.5rem;
  height: 1.5rem;
  border: 1.5px solid;
  border-radius: 50%;
  font-size: 0.75rem;
  font-weight: 700;
}

.boxes { display: grid; grid-template-columns: repeat(auto-fit, minmax(14rem, 1fr)); gap: 0.6rem }

@media print {
  .guide p { display: none }
}
