.frame { padding: 2.4rem 0.6rem 2.5rem 1.7rem; }
.plot { display: block; width: 100%; height: clamp(14rem, 26vw, 20rem); overflow: visible; }

text { font-size: 0.75rem; fill: var(--muted-foreground); }
.head { text-anchor: end; dominant-baseline: central; }
.rate { text-anchor: middle; }
.note { fill: var(--pump); }
.rule { stroke: var(--border); }
.starved { fill: var(--ink); }

polyline { fill: none; stroke: var(--ink); stroke-width: 2.5; stroke-linejoin: round; vector-effect: non-scaling-stroke; }
polyline.pump { stroke-width: 3.5; }
polyline.dirty { stroke-dasharray: 8 4; }
polyline.faint { stroke: var(--pump); stroke-width: 1; opacity: 0.22; }
polyline.full { stroke: var(--pump); stroke-width: 1.25; opacity: 0.6; }

.entered { fill: var(--card); stroke: var(--pump); stroke-width: 1.5; }
.crossing line { stroke: var(--ink); stroke-dasharray: 2 3; }
.crossing circle { fill: var(--ink); stroke: var(--card); stroke-width: 2; }
