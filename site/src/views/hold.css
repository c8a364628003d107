.hold { display: grid; line-height: 1.2; font-size: 13px; white-space: nowrap; }
.hold b { font-weight: 600; }
.hold em { font-style: normal; font-weight: 650; color: var(--kind); }
.hold small { font-size: 11.5px; color: var(--muted-foreground); }
.hold .early { color: var(--alarm); }
/* Three lines have to fit in one floor's height. */
.hold:has(> :nth-child(3)) { line-height: 1; font-size: 12px; }
.hold:has(> :nth-child(3)) small { font-size: 10px; }
.hold mark { padding: 0 4px; border-radius: 4px; background: var(--cold); color: var(--card); font-weight: 650; }
.hold:is([data-status="planned"], [data-status="removed"], [data-status="early"]) b { font-weight: 400; color: var(--muted-foreground); }
.hold[data-status="free"] b { color: var(--free); }
.hold[data-status="missing"] b { color: var(--alarm); }
