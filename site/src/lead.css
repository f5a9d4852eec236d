.lead { align-items: center; row-gap: 0.25rem; padding-block: 0.9rem; }
.lead button { color: var(--ink); font: inherit; text-decoration: underline; }

/* There's room for the caution, so that a slider doesn't move when dragging it brings that up. */
.lead p { min-height: 6rem; margin: 0; color: var(--gray); font: 0.9375rem / 1.3 var(--font-serif); }
.lead .caution { font-size: 0.8125rem; line-height: 1rem; }

/* The headline keeps room for its longest wording, so that lanes don't move during a drag. */
h1 {
  grid-column: span 2;
  min-height: 2lh;
  font: 700 clamp(1.5rem, 2.5vw, 2.4rem) / 1.15 var(--font-serif);
  letter-spacing: -0.01em;
}

@media screen and (width < 66rem) {
  .lead > * { grid-column: 1 / -1; }
  .lead p { min-height: 2.5rem; }
  h1 { font-size: max(1.3rem, 3vw); }
}

@media screen and (width < 44rem) {
  .lead p { min-height: 5rem; }
  h1 { min-height: 4lh; }
}

@media print {
  .lead p { grid-column: span 2; min-height: 0; }
  .lead p:not(.caution) { display: none; }
}
