.number-field { padding: 0 0.4rem; text-align: end; font-variant-numeric: tabular-nums; }
