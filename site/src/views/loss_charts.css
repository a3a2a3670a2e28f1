.current { color: var(--foreground); }
.kept { color: var(--primary-text); }
.no_work { color: var(--muted-foreground); }

.totals, .days { margin-right: 124px; }

.totals {
  position: relative;
  height: 320px;
  margin-top: 10px;
  border: solid var(--border);
  border-width: 0 0 1px 1px;
  background: linear-gradient(to left, var(--hairline) 1px, transparent 0) 0 0 / calc(100% / 7) 100%;
}

svg { display: block; width: 100%; height: 100%; overflow: visible; }

polyline {
  fill: none;
  stroke: currentColor;
  stroke-width: 1.25;
  vector-effect: non-scaling-stroke;
}

polyline.current { stroke-width: 2.25; }
polyline.no_work { stroke-dasharray: 4 3; }

.name { position: absolute; left: 100%; translate: 6px -50%; font-size: 12px; white-space: nowrap; }

.days {
  display: grid;
  grid-template-columns: repeat(7, 1fr);
  color: var(--muted-foreground);
  font-size: 11px;
  text-align: center;
}

.turbine {
  display: grid;
  grid-template-columns: 28px 1fr 48px;
  align-items: center;
  line-height: 18px;
}

.figure { text-align: end; }
.track { display: grid; align-items: center; }
.track span { grid-area: 1 / 1; }
.track .no_work { height: 16px; background: var(--accent); }
.track .current { height: 6px; background: currentColor; }
