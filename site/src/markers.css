.marker-row { position: absolute; display: flex; height: 9.4%; }
.marker-row > :global(*) { flex: 1 1 0; min-width: 0; padding-inline: 0.6cqw; }

.strip { display: grid; grid-auto-flow: column; grid-auto-columns: 1.4rem; gap: 2px; height: 1.4rem; }

.token {
  container-type: inline-size;
  position: relative;
  display: flex;
  flex-direction: column;
  align-items: center;
  justify-content: center;
  gap: 1px;
  width: 100%;
  height: 100%;
  border: 1.5px solid var(--ink);
  border-radius: 4px;
  background: var(--paper);
  color: var(--ink);
  font-weight: 700;
  line-height: 1;
  user-select: none;
}

.token :global(svg) { width: min(18px, 45cqw); height: auto; }
.word { font-size: min(12px, 27cqw); }

.token-cash { background: var(--ink); color: var(--paper); }
.token-card { background: var(--gray); border-color: var(--gray); color: var(--paper); }
.token-closed { border: 1.5px dashed var(--faint); color: var(--gray); }

.lock {
  position: absolute;
  bottom: -7px;
  right: -4px;
  display: flex;
  padding: 1.5px;
  border: 1px solid var(--ink);
  border-radius: 50%;
  background: var(--paper);
  color: var(--ink);
}

.token .lock :global(svg) { width: clamp(7px, 26cqw, 11px); stroke-width: 3; }

/* Where a word would be too small to read, the icon takes its room. */
@container (width < 27px) {
  .token :global(svg) { width: 75cqw; }
  .word { font-size: 0; }
}
