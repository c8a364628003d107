.stage { display: flex; flex-flow: row wrap; align-items: start; gap: 16px; outline: none; }
.stage > .stack { flex: 1 1 420px; }
ol { display: grid; gap: 8px; margin: 0; padding: 0; list-style: none; }
ol:empty { display: none; }
li { position: relative; display: flex; flex-wrap: wrap; align-items: center; gap: 6px 8px; margin: 0; padding-left: 42px; }
li + li::before { content: "and"; position: absolute; top: 15px; left: 0; }
li + li::before, .or { color: var(--muted-foreground); font-size: 12px; font-weight: 650; text-transform: uppercase; }
li p { flex-basis: 100%; margin: 0; font-size: 12.5px; }
li .beneath { font-size: inherit; }

.clause { display: flex; align-items: center; padding-right: 4px; border-left: 4px solid var(--kind); border-radius: 6px; background: color-mix(in srgb, var(--kind) 10%, transparent); }
.clause .plain, .fixed { display: grid; gap: 0; justify-items: start; padding: 6px 12px; text-align: start; cursor: pointer; }
.clause .plain:hover b { text-decoration: underline; }
.fixed { cursor: auto; }
b { color: var(--kind); font-weight: 650; }
small { color: var(--muted-foreground); font-size: 12px; }
select { display: inline-block; width: auto; }
