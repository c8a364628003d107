select { width: auto; font-weight: 650; }
.quick { display: flex; flex-direction: row; gap: 6px; width: auto; }
.quick input { width: 84px; }
p { margin: 0; font-size: 13px; }

.plot { height: 150px; margin-left: 26px; }
.axis { position: relative; height: 18px; margin: -12px 0 0 26px; }
.axis span { position: absolute; padding-left: 4px; border-left: 1px solid var(--concrete); color: var(--muted-foreground); font-size: 11px; white-space: nowrap; }

.gaps { margin: 0; padding: 0; list-style: none; font-size: 13px; }
.gaps b { color: var(--alarm); font-weight: 600; }
