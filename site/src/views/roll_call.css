header { display: flex; align-items: center; justify-content: space-between; gap: 12px; }
input { width: 140px; min-height: 0; height: 20px; }

dl { display: grid; grid-template-columns: 104px 1fr; gap: 2px 8px; margin: 0; font-size: 12px; }
dt { color: var(--foreground); font-weight: 600; }
dd { margin: 0; color: var(--muted-foreground); }
