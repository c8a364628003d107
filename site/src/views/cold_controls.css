.cold { display: flex; flex-wrap: wrap; align-items: center; gap: 8px 18px; padding: 10px 16px; border-bottom: 1px solid var(--border); transition: background .2s; }
.cold.on { background: color-mix(in srgb, var(--cold) 10%, transparent); }

.question { flex: 100 1 330px; }
.question span { display: inline-flex; align-items: center; gap: 5px; font-weight: 650; }
.question :global(svg) { color: var(--cold); }
.cost { margin: 2px 0 0; color: var(--muted-foreground); font-size: 13px; }
.on .cost { color: var(--foreground); }

.slider { flex: 1 1 120px; min-width: 0; gap: 0; font-size: 12px; font-weight: 400; white-space: nowrap; }
.slider input { width: 100%; min-width: 0; }

@media (max-width: 640px) {
  .cold { column-gap: 10px; }
  .slider { flex-basis: 90px; }
}
