.replay {
  display: grid;
  grid-template-columns: 4.4rem minmax(0, 1fr) 3.4rem;
  align-items: center;
  gap: 0.4rem;
}

button { gap: 0.2rem; padding-inline: 0; }
input { --ring: var(--ink); width: 100%; min-width: 0; }
span { font-size: 0.8125rem; text-align: end; font-variant-numeric: tabular-nums; }
