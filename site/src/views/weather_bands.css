.title { padding-block: 6px 2px; }
.title small { color: var(--muted-foreground); font-size: 11px; }
.key { color: var(--boat, var(--muted-foreground)); font-size: 11px; white-space: nowrap; }

polygon { fill: var(--primary-text); opacity: 0.08; }

polyline {
  fill: none;
  stroke: var(--muted-foreground);
  stroke-width: 1.25;
  vector-effect: non-scaling-stroke;
}

.early { stroke: var(--warning-mark); stroke-width: 2; stroke-dasharray: 6 3; }

.limit {
  position: absolute;
  inset-inline: 0;
  border-top: 1px dashed var(--boat, var(--muted-foreground));
  opacity: 0.55;
}

.reading {
  position: absolute;
  z-index: 1;
  top: 2px;
  translate: -50% 0;
  color: var(--muted-foreground);
  font-size: 10px;
  line-height: 13px;
}

.rough {
  inset-block: 0;
  align-content: end;
  overflow: hidden;
  border-left: 1px solid var(--boat);
  background: color-mix(in srgb, var(--destructive) 6%, transparent);
  color: var(--boat);
  font-size: 11px;
  text-indent: 5px;
  text-overflow: ellipsis;
  white-space: nowrap;
}

.rough:focus-visible { outline-offset: -2px; }
.rough.fulmar { padding-bottom: 14px; }
