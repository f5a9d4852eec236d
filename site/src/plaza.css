svg { display: block; width: 100%; overflow: visible; user-select: none; }
text { font-size: 13px; text-anchor: middle; font-variant-numeric: tabular-nums; }

.pavement { fill: var(--road); stroke: var(--paper); transition: fill 200ms; }
.pavement.closed { fill: var(--road-closed); }

.island { fill: var(--paper); stroke: var(--faint); stroke-width: 0.6; }
.booth { fill: var(--ink); }
.collector { fill: var(--paper); }
.barrier { stroke: var(--ink); stroke-width: 1.6; stroke-dasharray: 6 2; }
.arrows { fill: none; stroke: var(--gray); stroke-width: 1.4; }
.cone { fill: var(--faint); }

.queue { fill: var(--gray); }
.queue.worst { fill: var(--spot); font-weight: 700; }
.car { fill-rule: evenodd; }
.overflow { font-size: 11px; font-weight: 700; text-anchor: end; dominant-baseline: central; }
.lane-number { fill: var(--ink); font-weight: 700; }
.row-title { fill: var(--gray); text-anchor: end; }
.row-title.on-right { text-anchor: start; }

@container (width < 26rem) {
  text { font-size: 16px; }
}
