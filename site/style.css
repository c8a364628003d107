@import "stet/look";

/* The color of formwork beams. */
@palette { color: #e3a008; gray: warm; buttons: ink }

.wintry { @palette { color: #1673c7; gray: warm } }

:root {
  --font-size: 14px;
  --row: 36px;
  --paper: light-dark(#f4f2ed, #151412);
  --timber: light-dark(#e3a008, #e9b22f);
  --concrete: light-dark(#aaa69d, #77736b);
  --free: light-dark(#15803d, #5ad186);
  --alarm: light-dark(#c81e1e, #ff8078);
  --gap-shade: color-mix(in srgb, var(--alarm) 17%, transparent);
  --cold: light-dark(#1673c7, #6db8ff);

  --age: light-dark(#7047c9, #b79cff);
  --warmth: light-dark(#c2490a, #ff9455);
  --strength: light-dark(#0b7f86, #3fc9cf);
  --floors: light-dark(#4b5d78, #9db1cf);
}

/* Whatever names a kind of cause gets its color, and a hatching of it for projections. */
[data-kind] {
  --kind: var(--muted-foreground);
  --hatch: repeating-linear-gradient(
    120deg,
    color-mix(in srgb, var(--kind) 70%, transparent) 0 2px,
    color-mix(in srgb, var(--kind) 14%, transparent) 2px 5px
  );
}
[data-kind="age"] { --kind: var(--age); }
[data-kind="warmth"] { --kind: var(--warmth); }
[data-kind="strength"] { --kind: var(--strength); }
[data-kind="floors"] { --kind: var(--floors); }

html, body { background: var(--paper); print-color-adjust: exact; }
.card { padding: 18px; border: 1px solid var(--border); background: var(--card); }

.page, main { display: grid; grid-template-columns: minmax(0, 1fr); gap: 12px; }
.page { max-width: 1560px; margin: auto; padding: 12px 20px 32px; }

.top { display: flex; flex-wrap: wrap; align-items: center; gap: 8px 28px; }
.top hgroup { display: grid; gap: 0; min-width: 0; }
.top hgroup p { margin: 0; font-size: 11px; font-weight: 600; letter-spacing: .08em; text-transform: uppercase; }
.example { margin-left: 4px; padding: 1px 6px; border-radius: 4px; background: var(--timber); color: #241a00; }
.toolbar { --gap: 4px; }
.page > footer { font-size: 12px; }
.top h1 { margin: 0; font-size: 22px; overflow-wrap: anywhere; }

/* Every floor is as tall as the one whose words need the most room. */
.stories { display: grid; grid-auto-rows: 1fr; }
.labels:has(.type-name) { display: grid; grid-template-columns: minmax(0, 1fr); gap: 1px; padding: 4px 0; }
.ground { width: 140px; height: 5px; border-radius: 2px; background: var(--foreground); opacity: .7; }
.notice { margin: 0; padding-block: 8px; }

/* These can hold a type's name, which may be one long word. */
dialog, .toast, .notice { overflow-wrap: anywhere; }

h2 { font-size: 16px; }
.stack { --gap: 12px; }
.pair { display: grid; grid-template-columns: repeat(auto-fit, minmax(140px, 1fr)); gap: 12px 16px; align-items: start; }
input:user-invalid { border-color: var(--alarm); }

.workbench { display: grid; grid-template-columns: minmax(0, 1fr) 370px; gap: 12px; align-items: start; padding: 0; }

@media (max-width: 1180px) {
  .page { padding-inline: 10px; }
  .workbench { grid-template-columns: minmax(0, 1fr); }
}

@media print {
  .toolbar, [role="tablist"] { display: none; }
}
