.small-tower { position: sticky; top: 12px; padding: 12px 16px; }
.story { display: grid; grid-template-columns: 152px minmax(0, 1fr); align-items: center; min-height: var(--row); }
