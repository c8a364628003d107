.message { padding: 10px 12px; border: 1px solid var(--border); border-radius: var(--radius); background: var(--paper); }
.message > div + div { margin-top: 4px; }
/* One tap selects the whole message, for a browser that won't copy it. */
.message { -webkit-user-select: all; user-select: all; }
[role="status"] { position: sticky; bottom: 0; border-radius: var(--radius); background: var(--card); }
h2 { outline: none; }
p { margin: 0; }
footer { justify-content: end; }
