svg { width: 100%; max-width: 44rem; overflow: visible; font-size: 12px; fill: var(--gray); }

.title { fill: var(--ink); font-weight: 700; }
.rule { stroke: var(--rule); }
.wait { text-anchor: end; dominant-baseline: central; }
.count { text-anchor: middle; }

.curve { fill: none; stroke: var(--faint); stroke-width: 1.5; }
.candidate { stroke: transparent; stroke-width: 8; cursor: pointer; }
.candidate:hover { fill: var(--ink); stroke: var(--rule); }

.ring { fill: currentColor; font-weight: 700; text-anchor: middle; pointer-events: none; }
.ring circle { fill: none; stroke: currentColor; stroke-width: 2.5; }
.ring text { stroke: var(--paper); stroke-width: 4; paint-order: stroke; }
.pinned { color: var(--ink); }
.trial { color: var(--spot); }

@media screen and (width < 30rem) {
  svg { font-size: 17px; }
}
