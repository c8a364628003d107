.elevation { display: block; width: 132px; height: var(--row); overflow: visible; }
.stretched { min-height: 100%; }
.stretched svg { overflow: visible; }
text { fill: var(--foreground); font-size: 12px; font-weight: 650; text-anchor: middle; }

.crane, .cable, .outline, .props { fill: none; }
.crane { stroke: var(--timber); stroke-width: 1.2; stroke-linejoin: round; }
.cable { stroke: var(--muted-foreground); }
.outline { stroke: var(--concrete); stroke-dasharray: 3 3; }
.concrete { fill: var(--concrete); }
.glass { fill: color-mix(in srgb, var(--cold) 22%, transparent); }
.props { stroke: var(--floors); stroke-width: 2; }
.molds { fill: var(--timber); }

[data-props="free"] .props { stroke: var(--free); }
[data-molds="free"] .molds { fill: var(--free); }
[data-props="early"] .concrete, [data-molds="early"] .concrete { stroke: var(--alarm); }
[data-props="missing"] .props, [data-molds="missing"] .molds {
  fill: none; stroke: var(--alarm); stroke-width: 1.5; stroke-dasharray: 2 3;
}
