aside {
  display: grid;
  grid-template-columns: repeat(auto-fit, minmax(13rem, 1fr));
  align-content: start;
  gap: 0.5rem 1.75rem;
  border-top: 2px solid var(--ink);
}

h2 { margin: 0; font-size: 0.875rem; line-height: 2.25rem; }
p { margin: 0; color: var(--gray); font-size: 0.75rem; line-height: 1.25; }

.dial {
  display: grid;
  grid-template-columns: 4.4rem minmax(0, 1fr) 3.4rem;
  align-items: center;
  gap: 0.4rem;
  margin-bottom: 0.25rem;
}

.dial > :first-child { font-size: 0.8125rem; font-weight: 400; white-space: nowrap; }
.dial .segmented { grid-column: span 2; width: 100%; }
.dial button { flex: 1; }
.dial :global(input) { width: 100%; min-width: 0; height: 1.75rem; min-height: 0; --ring: var(--ink); }

@media screen and (width < 66rem) {
  aside { grid-column: 1 / -1; }
}
