main { max-width: 92rem; margin-inline: auto; padding: 0.25rem clamp(1rem, 2.5vw, 2.5rem) 3rem; }

.unreadable { margin: 0.9rem 0 0; font-family: var(--font-serif); }

/* The lead has the plans' columns, so that it lines up with them. */
main :global(.lead), .spread { display: grid; grid-template-columns: 1fr 1fr 14.5rem; column-gap: 1.75rem; }
.spread { row-gap: 1.75rem; }

@media screen and (width < 66rem) {
  main :global(.lead), .spread { grid-template-columns: 1fr 1fr; }
}

@media screen and (width < 44rem) {
  .spread { grid-template-columns: minmax(0, 1fr); }
}

@media print {
  main { padding: 0; print-color-adjust: exact; }
  main :global(:is(aside, #suggestions, button:not(.movable))) { display: none !important; }
  main :global(.lead), .spread { grid-template-columns: 1fr 1fr; }
}
