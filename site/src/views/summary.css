.summary { display: grid; grid-template-columns: repeat(4, minmax(0, 1fr)); gap: 10px 0; margin: 0; padding: 10px 0; }
.summary > div { padding: 0 16px; }
.summary > div + div { border-left: 1px solid var(--border); }
dt, dd { margin: 0; color: var(--muted-foreground); font-size: 12px; font-weight: 400; }
.figure { color: var(--foreground); font-size: 19px; font-weight: 650; line-height: 1.3; }
.free .figure { color: var(--free); }

@media (max-width: 760px) {
  .summary { grid-template-columns: repeat(2, minmax(0, 1fr)); }
  .summary > div { padding: 0 12px; }
  .summary > div:nth-child(3) { border-left: 0; }
  .figure { font-size: 16px; }
}
