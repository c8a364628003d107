figure { display: grid; flex: 0 1 290px; gap: 6px; margin: 0; padding: 12px 14px; border-radius: 8px; background: var(--paper); font-size: 12.5px; }
figcaption, small { color: var(--muted-foreground); font-size: 12px; }
figcaption { margin: 0; }

.trial { display: grid; grid-template-columns: 38px 1fr; gap: 8px; white-space: nowrap; }
.trial > span { text-align: end; }
.trial > div { display: flex; align-items: center; gap: 5px; }
i { flex: none; height: 12px; border-radius: 3px; background: var(--kind); }
small { color: var(--kind); }
