.lines { position: absolute; inset: 0; pointer-events: none; }

polyline {
  fill: none;
  stroke: var(--boat);
  stroke-width: 1.75;
  stroke-linejoin: round;
  vector-effect: non-scaling-stroke;
}

.earlier { stroke-width: 1.25; stroke-dasharray: 2 3; opacity: 0.7; }

.trip-times { position: absolute; inset: 2px 0 auto; display: flex; color: var(--boat); }
.trip-times.fulmar { top: 16px; }

.ticks { position: absolute; height: 25px; border-inline: 1px solid; }
.fulmar .ticks { height: 14px; }

/* The labels sit inside the ticks. If the trip is too short for them they run on past its end, and
   if the day is too short for that they start sooner. */
.ends {
  display: flex;
  flex: none;
  justify-content: space-between;
  min-width: max-content;
  padding-inline: 1px;
}

.quay {
  position: relative;
  height: 14px;
  padding-inline: 4px;
  background: var(--muted);
  font-size: 11px;
  font-weight: 600;
  line-height: 13px;
  white-space: nowrap;
}
