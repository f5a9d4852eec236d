.movable { min-height: 0; padding: 0; background: none; cursor: grab; touch-action: none; }
.movable :global(.token) { box-shadow: 0 2px 3px rgb(0 0 0 / 35%); transition: translate 120ms; }
.movable:hover :global(.token) { translate: 0 -2px; }
.slot { flex: none; width: 3rem; height: 2.75rem; border-radius: 4px; }

.tray { display: grid; grid-template-columns: 1fr 1fr; gap: 0.6rem 0.25rem; margin-bottom: 0.9rem; }
.tray button { display: flex; align-items: center; justify-content: start; gap: 0.4rem; text-align: start; white-space: normal; }
.tray small { color: var(--gray); font-size: 0.72rem; line-height: 1.15; }
.tray [aria-pressed="true"] .slot { outline: 2px solid var(--spot); outline-offset: 2px; }

.lane { position: relative; }
.lane .movable { display: block; width: 100%; height: 100%; }

.target {
  position: absolute;
  inset: -260% 1px -3px;
  width: auto;
  height: auto;
  padding: 0;
  border: 1.5px dashed var(--spot);
  border-radius: 6px;
  cursor: copy;
}

.target.refusing { border-color: var(--faint); cursor: not-allowed; }
.target:not(.refusing):hover { background: color-mix(in srgb, var(--spot) 15%, transparent); }

.aim { position: absolute; inset: 0; width: 100%; pointer-events: none; }
.aim path { fill: var(--spot); fill-opacity: 0.1; stroke: var(--spot); }

.dragged {
  position: fixed;
  z-index: 10;
  translate: -50% -70%;
  rotate: -6deg;
  box-shadow: 0 6px 14px rgb(0 0 0 / 35%);
  pointer-events: none;
}
