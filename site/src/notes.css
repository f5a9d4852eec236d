.leader { fill: none; stroke: var(--spot); stroke-width: 1px; vector-effect: non-scaling-stroke; }

.note { margin: 0; font-size: clamp(11px, 2.8cqw, 15px); line-height: 1.25; }
.note strong { color: var(--spot); }
.note span { white-space: nowrap; }

.beside { position: absolute; padding-bottom: 0.3em; border-bottom: 1px solid var(--spot); }
.beside strong { display: block; white-space: nowrap; }
.on-right { right: 0; text-align: right; }

.walk-note { width: 76%; min-height: 2.9em; margin-top: 1cqw; padding-top: 0.3em; }
.pointing { border-top: 1px solid var(--spot); }
