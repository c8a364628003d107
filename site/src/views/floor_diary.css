.diary { display: grid; gap: 6px; outline: none; }
ul { margin: 0; padding: 0; list-style: none; }
li { display: grid; grid-template-columns: 1fr auto 28px 28px; align-items: center; margin: 0; font-size: 13px; }
li b { font-weight: 500; }
li span { padding-right: 4px; color: var(--muted-foreground); font-size: 12px; }
li > button:last-child { grid-column: 4; }
.row { --gap: 6px; }
