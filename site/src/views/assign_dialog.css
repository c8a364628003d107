.changes, ul { display: grid; gap: 6px; }
p, li { margin: 0; }
ul { margin: 0; padding: 0; list-style: none; }
