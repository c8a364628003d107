.message { padding: 10px 12px; border: 1px solid var(--border); border-radius: var(--radius); background: var(--paper); }
.message > div + div { margin-top: 4px; }
p { margin: 0; }
footer { justify-content: end; }
