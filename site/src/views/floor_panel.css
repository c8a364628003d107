.panel { display: grid; gap: 0; align-content: start; padding: 0; }
header, section { display: grid; gap: 6px; margin: 0; padding: 12px 16px; }
section { border-top: 1px solid var(--border); }
header { grid-template-columns: 1fr auto; align-items: baseline; gap: 2px 8px; }
h2 { margin: 0; font-size: 19px; }
h3 { margin: 0; font-size: 15px; }
p { margin: 0; }
.row { --gap: 8px; }

.pour, .due, .early { font-size: 12.5px; }
.why { grid-column: 1 / -1; }
header :global(.type-name) { grid-area: 2 / 1 / auto / -1; }
.why, .log-note { color: var(--muted-foreground); font-size: 12px; }
.log-note b { color: var(--alarm); font-weight: 500; }
