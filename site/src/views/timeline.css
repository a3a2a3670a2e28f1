.scroller {
  overflow-x: auto;
  border: 1px solid var(--border);
  border-radius: var(--radius);
  background: var(--card);
}

.timeline {
  --label-width: 122px;
  position: relative;
  min-width: 860px;
  font-size: 12px;
  user-select: none;
}

.timeline .axis { height: 24px; background: none; }

.hour {
  position: absolute;
  translate: -50% 0;
  color: var(--muted-foreground);
  font-size: 11px;
  line-height: 24px;
}

.hour.covered { visibility: hidden; }

.hour.now {
  top: 4px;
  padding-inline: 5px;
  background: var(--foreground);
  color: var(--card);
  line-height: 16px;
}

.label { display: flex; align-items: center; gap: 6px; }
.label small { color: var(--muted-foreground); font-size: 11px; }

.lane { border-top: 1px solid var(--hairline); }
.lane.first-of-string { border-color: var(--border); }
.lane.harbour { border: 0; background: var(--muted); }

@media (width < 640px) {
  .timeline { --label-width: 64px; min-width: 760px; }
}
