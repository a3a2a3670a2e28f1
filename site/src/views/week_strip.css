.week {
  display: grid;
  grid-template-columns: repeat(7, minmax(128px, 1fr));
  overflow-x: auto;
  border: 1px solid var(--border);
  border-radius: var(--radius);
  background: var(--card);
}

.day {
  position: relative;
  display: flex;
  flex-direction: column;
  align-items: stretch;
  gap: 0;
  padding: 6px 0 0;
  border-radius: 0;
  text-align: start;
}

.day + .day { border-left: 1px solid var(--border); }
.day:hover { background: var(--muted); }
.day:focus-visible { outline-offset: -2px; }

.day[aria-pressed="true"] {
  background: var(--selected);
  box-shadow: inset 0 2px var(--foreground);
}

.heading, .standing {
  display: flex;
  flex-wrap: wrap;
  align-items: baseline;
  justify-content: space-between;
  column-gap: 6px;
  padding-inline: 10px;
}

small { color: var(--muted-foreground); font-size: 11px; }
.status { font-size: 12px; }
.would-break { position: absolute; right: 8px; bottom: 3px; font-size: 11px; font-weight: 600; }

svg { display: block; width: 100%; height: 28px; margin-top: auto; }
polygon { fill: var(--primary-text); opacity: 0.13; }
line { stroke: var(--boat); stroke-width: 1.5; vector-effect: non-scaling-stroke; }

.no-swell {
  height: 28px;
  margin-top: auto;
  padding-inline: 10px;
  color: var(--muted-foreground);
  font-size: 11px;
  line-height: 28px;
}
