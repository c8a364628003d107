textarea { min-height: 7lh; max-height: 10lh; font-family: ui-monospace, monospace; font-size: 13px; }
.preview { margin-block: 0; padding: 10px 14px; border-radius: 8px; background: var(--paper); list-style: none; font-size: 13px; }
