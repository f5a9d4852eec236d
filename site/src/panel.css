.panel { container-type: inline-size; min-width: 0; border-top: 2px solid var(--ink); }
header { display: flex; align-items: center; gap: 0.25rem; height: 2.75rem; }
h2 { margin-inline-end: auto; white-space: nowrap; }
.drawing { position: relative; }

.tally {
  margin-top: 0.5rem;
  padding-top: 0.4rem;
  border-top: 1px solid var(--rule);
  color: var(--gray);
  font-size: 0.8125rem;
}

.tally span { white-space: nowrap; }
.tally span:not(.spot) b { color: var(--ink); }
