.chart { --labels: 326px; padding: 0; min-width: 0; }
header { margin: 0; padding: 6px 16px; border-bottom: 1px solid var(--border); }
h2 { margin: 0; }
@media print { header { display: none; } }
.scroller { overflow-x: auto; padding: 8px 12px 0; }
.sheet { position: relative; min-width: 760px; overflow: hidden; }

.line { position: relative; display: grid; grid-template-columns: 146px 180px 1fr; gap: 0; align-items: center; width: 100%; min-height: var(--row); padding: 0; }
.caption { display: grid; line-height: 1.25; color: var(--muted-foreground); font-size: 12px; }
.story { border-radius: 4px; text-align: start; cursor: pointer; outline-offset: -2px; }
/* On a phone, the timeline's level numbers are at the end of this column. */
.story :global(.type-name) { max-width: calc(100% - 24px); }
.story:hover { background: color-mix(in srgb, var(--foreground) 4%, transparent); }
.story[aria-pressed="true"] { background: color-mix(in srgb, var(--timber) 17%, transparent); }

@media (max-width: 640px) {
  .sheet { min-width: calc(var(--labels) + 100vw - 56px); }
}

.backdrop { position: absolute; inset: 0 0 0 var(--labels); pointer-events: none; }
.tick, .now { position: absolute; top: 18px; bottom: 0; }
.tick { padding-left: 4px; border-left: 1px solid var(--border); color: var(--muted-foreground); font-size: 11px; white-space: nowrap; }
.now { z-index: 1; top: 0; border-left: 1.5px solid var(--foreground); }
.now b { position: absolute; translate: -50%; padding: 0 7px; border-radius: 9px; background: var(--foreground); color: var(--background); font-size: 11px; }

.weather { position: relative; display: grid; grid-template-columns: var(--labels) 1fr; min-height: 84px; margin-top: 6px; }
.weather > :first-child { align-self: center; padding: 0 30px 0 4px; font-size: 13px; }

footer { justify-content: start; padding: 10px 16px; }
.legend { display: flex; flex-wrap: wrap; gap: 4px 14px; margin: 0; padding: 0; list-style: none; color: var(--muted-foreground); font-size: 12px; }
.legend li { display: flex; align-items: center; gap: 5px; margin: 0; }
.legend i { width: 10px; height: 10px; border-radius: 50%; background: var(--kind); }
.legend .thick { width: 20px; height: 12px; border-radius: 3px; }
.legend .thin { width: 20px; height: 4px; border-radius: 2px; }
.legend .projected { background: var(--hatch); box-shadow: inset 0 0 0 1px var(--kind); }
.legend .usual { background: none; border: 1px dashed var(--cold); }
.legend .plan { width: 7px; height: 7px; border-radius: 0; rotate: 45deg; background: var(--foreground); }
.legend .route { width: 14px; background: none; border: solid var(--timber); border-width: 2px 0 0 2px; border-radius: 6px 0 0; }
