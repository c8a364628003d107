.strip { position: relative; height: 100%; }
svg { position: absolute; width: 100%; height: 100%; }
path { fill: none; stroke-linejoin: round; stroke-linecap: round; vector-effect: non-scaling-stroke; }

path.logged { stroke: var(--warmth); stroke-width: 1.4; }
path.forecast { stroke: var(--cold); stroke-width: 1.6; stroke-dasharray: 3 4; }
.datum { stroke: var(--muted-foreground); stroke-width: .7; }
.gap { fill: var(--gap-shade); }
.mark { position: absolute; right: calc(100% + 5px); translate: 0 -50%; color: var(--muted-foreground); font-size: 11px; }

.key { display: flex; flex-wrap: wrap; gap: 2px 14px; margin: 0; padding: 0; list-style: none; color: var(--muted-foreground); font-size: 12px; }
.key li { display: flex; align-items: center; gap: 5px; margin: 0; }
.whose { overflow-wrap: anywhere; }
i { flex: none; width: 18px; }
i.logged { border-top: 2px solid var(--warmth); }
i.forecast { border-top: 2px dashed var(--cold); }
i.datum { border-top: 1px solid var(--muted-foreground); }
i.gap { height: 12px; background: var(--gap-shade); }
