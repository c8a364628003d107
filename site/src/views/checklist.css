.checklist { display: grid; gap: 2px; margin: 0 -8px; padding: 0; list-style: none; }
.checklist li { margin: 0; }

.check { position: relative; display: grid; grid-template-columns: 16px 1fr auto; align-items: center; gap: 1px 8px; padding: 4px 8px; border-radius: 6px; font-size: 13px; }
.check b { font-weight: 500; }
.check :global(svg) { color: var(--kind); }
.when, small { color: var(--muted-foreground); font-size: 12px; text-align: end; }
.met :global(svg), .met .when { color: var(--free); }

.holder { background: color-mix(in srgb, var(--kind) 11%, transparent); }
.holder b { color: var(--kind); font-weight: 700; }
.holder .when { color: var(--foreground); }

.meter { grid-column: 2; max-width: 150px; height: 4px; border-radius: 2px; background: color-mix(in srgb, var(--kind) 18%, transparent); }
.meter i { display: block; height: 100%; border-radius: inherit; background: var(--kind); }
