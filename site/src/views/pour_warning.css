.pour-warning { display: block; grid-column: 1 / -1; color: var(--alarm); font-size: 12px; font-weight: 600; white-space: normal; }
