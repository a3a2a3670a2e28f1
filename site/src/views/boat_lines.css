.lines { position: absolute; inset: 0; pointer-events: none; }

polyline {
  fill: none;
  stroke: var(--boat);
  stroke-width: 1.75;
  stroke-linejoin: round;
  vector-effect: non-scaling-stroke;
}

.earlier { stroke-width: 1.25; stroke-dasharray: 2 3; opacity: 0.7; }

.quay {
  position: absolute;
  top: 2px;
  height: 25px;
  padding-inline: 4px;
  color: var(--boat);
  font-size: 11px;
  font-weight: 600;
  line-height: 13px;
  white-space: nowrap;
}

.quay.fulmar { top: 16px; height: 14px; background: var(--muted); }
.sails { border-left: 1px solid; }
.home { border-right: 1px solid; translate: -100% 0; }
