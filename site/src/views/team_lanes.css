.label, .lane { position: relative; height: 25px; }
.label { display: flex; align-items: center; justify-content: space-between; }
.label small { color: var(--muted-foreground); font-size: 11px; }

.stay, .waiting { top: 4px; height: 17px; }

.stay {
  container-type: inline-size;
  overflow: hidden;
  font-size: 10.5px;
  line-height: 17px;
  text-align: center;
}

@container (width < 48px) {
  span { display: none; }
}

.ashore { color: var(--muted-foreground); }
.aboard { background: color-mix(in srgb, var(--boat) 15%, var(--card)); color: var(--boat); }
.aloft { background: var(--secondary); box-shadow: inset 0 0 0 1px var(--input); font-weight: 600; }

.left-behind {
  background: var(--danger-hatch);
  box-shadow: inset 0 0 0 1px var(--destructive);
  color: var(--destructive);
}

.waiting { background: var(--waiting-hatch); pointer-events: none; }
