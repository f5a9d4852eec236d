.panel { container-type: inline-size; min-width: 0; border-top: 2px solid var(--ink); }
header { display: flex; align-items: center; gap: 0.25rem; height: 2.75rem; }
h2 { margin: 0 auto 0 0; white-space: nowrap; }

/* A side note stands 20cqw down the drawing, and in a narrow panel can be six lines, or 87px, tall. */
.drawing { position: relative; margin-top: max(0px, 90px - 20cqw); }

.totals { display: grid; grid-template-columns: 10.75rem 1fr; margin: 0; }
.totals dt { color: var(--gray); font-size: 0.75rem; line-height: 1.2; }
.totals dd { margin: 0; font-size: 1.375rem; font-weight: 700; line-height: 1.2; }
.totals small { color: var(--spot); font-size: 0.8125rem; line-height: 1; }

.payment-waits { margin: 0.15rem 0 0.6rem; color: var(--gray); font-size: 0.75rem; line-height: 1.25; }
.payment-waits span { white-space: nowrap; }
.payment-waits b { color: var(--ink); }

/* Here the longest waits can wrap, so there's always room for that, and the drawing never moves. */
@container (width < 26rem) {
  .payment-waits { min-height: 2lh; }
}

.tally {
  margin: 0.5rem 0 0;
  padding-top: 0.4rem;
  border-top: 1px solid var(--rule);
  color: var(--gray);
  font-size: 0.8125rem;
}

/* It stays on one line, so that the sliders below don't move when a plan falls short. */
.crew { margin: 0; font-size: 0.8125rem; white-space: nowrap; }

.conditions, .ways-in { margin: 0; color: var(--gray); font-size: 0.75rem; }
.tally span { white-space: nowrap; }
.tally span:not(.spot) b { color: var(--ink); }
