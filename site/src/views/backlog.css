.job { display: flex; align-items: center; justify-content: space-between; gap: 8px; }
.job p { display: grid; line-height: 1.3; overflow-wrap: anywhere; }
b { font-weight: 600; }
small { color: var(--muted-foreground); font-size: 12px; }
