.title { padding-block: 6px 2px; }
.title small { color: var(--muted-foreground); font-size: 11px; }
.key { color: var(--boat, var(--muted-foreground)); font-size: 11px; white-space: nowrap; }

polygon { fill: var(--primary-text); opacity: 0.08; }

polyline {
  fill: none;
  stroke: var(--muted-foreground);
  stroke-width: 1.25;
  vector-effect: non-scaling-stroke;
}

.early { stroke: var(--warning-mark); stroke-width: 2; stroke-dasharray: 6 3; }

.limit {
  position: absolute;
  inset-inline: 0;
  border-top: 1px dashed var(--boat, var(--muted-foreground));
  opacity: 0.55;
}

/* A storm's curve passes behind its figures. */
.reading {
  position: absolute;
  z-index: 1;
  top: 2px;
  padding-inline: 4px;
  translate: -50% 0;
  background: var(--card);
  color: var(--muted-foreground);
  font-size: 10px;
  line-height: 13px;
}

/* A spell's edge stops above the captions, and its tint goes on behind them. */
.rough {
  inset-block: 0 30px;
  border-left: 1px solid var(--boat);
  background: color-mix(in srgb, var(--destructive) 6%, transparent);
}

.rough::after { content: ""; position: absolute; inset: 100% 0 -30px -1px; background: inherit; }
.rough:focus-visible { outline-offset: -2px; }

/* A caption starts where its spell does, unless that would push it off the end of the day. */
.caption { position: absolute; z-index: 1; inset: auto 0 1px; display: flex; pointer-events: none; }
.caption.fulmar { bottom: 15px; }

.caption span {
  padding-inline: 4px;
  background: var(--card);
  color: var(--boat);
  font-size: 11px;
  line-height: 13px;
  white-space: nowrap;
}

.unknown {
  position: absolute;
  top: 50%;
  left: 12px;
  max-width: calc(100vw - var(--label-width) - 48px);
  margin: 0;
  padding: 2px 6px;
  translate: 0 -50%;
  background: var(--card);
  color: var(--muted-foreground);
  font-size: 13px;
}
