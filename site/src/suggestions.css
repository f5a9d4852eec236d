section { margin-top: 2.5rem; padding-top: 0.75rem; border-top: 2px solid var(--ink); }
h2 { margin: 0; font: 700 1.5rem / 1.2 var(--font-serif); }
p { margin: 0.25rem 0 1rem; color: var(--gray); font: 1rem / 1.3 var(--font-serif); }

.findings {
  display: grid;
  grid-template-columns: minmax(0, 1fr) minmax(43rem, 1fr);
  align-items: start;
  min-height: 30rem;
  gap: 1.5rem 2.5rem;
}

.shortlist { max-height: 36rem; }
.shortlist :global(td) { height: auto; padding-block: 0.2rem; }
.shortlist :global(tr:has(.on-trial)) { --row-background: var(--selected); }

@media screen and (width < 76rem) {
  .findings { grid-template-columns: minmax(0, 1fr); }
}
