.planned { display: inline-flex; align-items: center; gap: 2px; white-space: nowrap; }
.lines { display: inline-grid; gap: 1px; }
.floor b { display: block; }
.floor :global(.type-name) { display: inline-block; }
b { white-space: nowrap; }
small { color: var(--muted-foreground); font-size: 12px; }
em { color: var(--kind); font-style: normal; font-weight: 600; }
.late { color: var(--warmth); font-size: 12px; }
.early { white-space: normal; }
