.small-tower { position: sticky; top: 12px; padding: 12px 16px; }
.story { display: grid; grid-template-columns: 152px 1fr; align-items: center; height: var(--row); }
