.hold { display: grid; line-height: 1.2; font-size: 13px; white-space: nowrap; }
.hold b { font-weight: 600; }
.hold em { font-style: normal; font-weight: 650; color: var(--kind); }
.hold small { font-size: 11.5px; color: var(--muted-foreground); }
.hold mark { padding: 0 4px; border-radius: 4px; background: var(--cold); color: var(--card); font-weight: 650; }
.hold[data-status="planned"] b, .hold[data-status="removed"] b { font-weight: 400; color: var(--muted-foreground); }
.hold[data-status="free"] b { color: var(--free); }
.hold[data-status="missing"] b { color: var(--alarm); }
