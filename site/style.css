@import "stet/look";

@palette { color: #1d5c8f; gray: warm }

:root {
  --radius: 8px;
  --font-heading: "Iowan Old Style", "Palatino Linotype", Palatino, Georgia, serif;
  --paper: light-dark(#f6f3ec, #100e0c);
  --night: #11293f;
  --beacon: #ffc857;
  --gutter: max(1rem, (100vw - 82rem) / 2, 2.5vw);
}

html, body { background: var(--paper); font-variant-numeric: tabular-nums }
h1, h2, h3, p { margin: 0 }
h2 { font-family: var(--font-heading); font-size: 1.3rem; letter-spacing: 0 }

/* Each aircraft has one color wherever it appears. */
.livery-0 { --livery: light-dark(#1d64a0, #7db8ec) }
.livery-1 { --livery: light-dark(#ad4a1c, #f0a070) }
.livery-2 { --livery: light-dark(#27734d, #78cc9f) }
.livery-3 { --livery: light-dark(#7a4bab, #c4a2ec) }
.livery-4 { --livery: light-dark(#856500, #dec260) }
.livery-5 { --livery: light-dark(#59616b, #aab2bc) }

/* A screen on which the tour's figures are entered. */
.setup {
  --background: var(--card);
  display: grid;
  grid-template-columns: minmax(0, 1fr);
  gap: 1rem;
  max-width: 62rem;
  margin-inline: auto;
  padding: clamp(0.9rem, 2vw, 1.5rem);
  border: 1px solid var(--border);
  border-radius: 12px;
  background: var(--card);
}

/* Messages stack above a swap. messages.stet sets each height while there's something to measure. */
:root {
  --above-swap: calc(1rem + var(--swap-height, 0px));
  --above-notices: calc(var(--above-swap) + var(--notices-height, -0.5rem) + 0.5rem);
}

#notices { bottom: var(--above-swap) }
.toasts { --toasts-inset: auto 1rem var(--above-notices) auto }

/* Toasts scroll if a swap leaves too little room. The widget's own limit is an inline style. */
body:has(.dock) .toasts { max-height: calc(100dvh - var(--above-notices)) !important; overflow-y: auto }

/* A swap leaves the chart's column free, so toasts stay at the foot of that, and notices keep out.
   But a refusal would hide the reserve's field there. */
@media (width >= 68rem) {
  #notices { right: calc(var(--gutter) + 23.5rem) }
  .toasts:has([data-kind="error"]) { margin-right: calc(var(--gutter) + 22.5rem) }
  .toasts:not(:has([data-kind="error"])) { --above-notices: 1rem }
}

@media print {
  :root {
    --paper: white;
    --gutter: 0px;
    color-scheme: light;
    font-size: 12px;
    print-color-adjust: exact;
  }

  /* A pilot's card is printed alone. */
  body:has(.pilot-card) :not(:has(.pilot-card), .pilot-card, .pilot-card *) { display: none }
}

/* Every sheet of paper says that it's a draft, since they may be handed out one at a time. */
@page {
  margin: 14mm;

  @bottom-center { content: "DRAFT for each pilot's own checks"; font: 9pt sans-serif }
}
