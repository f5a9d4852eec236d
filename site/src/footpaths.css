.building rect { fill: var(--paper); stroke: var(--ink); stroke-width: 2; }
.building text { fill: var(--ink); font-size: 12.5px; font-weight: 700; text-anchor: middle; }

.tunnel rect { fill: var(--gray); }
.tunnel text { fill: var(--paper); font-size: 10.5px; font-weight: 700; text-anchor: middle; }
.landing { fill: var(--paper); }
.stairs rect { fill: var(--paper); stroke: var(--ink); stroke-width: 1.4; }
.stairs path { fill: var(--ink); }

.walk { stroke: var(--ink); }
.walk path { fill: none; stroke-width: 1.6; stroke-linecap: round; stroke-dasharray: 0 4.5; }
.crossing { fill: var(--paper); stroke-width: 1.2; }

.riskiest { stroke: var(--spot); }
.riskiest path { stroke-width: 2.6; }
.riskiest .crossing { fill: var(--spot); stroke-width: 2.4; }
