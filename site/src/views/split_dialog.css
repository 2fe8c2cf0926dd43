.shares { display: grid; grid-template-columns: auto auto; gap: 0.5rem; }
.shares p { margin: 0; color: var(--muted-foreground); }
.shares p + p { text-align: right; }
.shares strong { display: block; color: var(--foreground); font-size: 1.5rem; }
.shares input { grid-column: 1 / -1; width: 100%; }
