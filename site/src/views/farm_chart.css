svg {
  display: block;
  width: 100%;
  max-width: 440px;
  margin-inline: auto;
  background: var(--muted);
}

text { fill: var(--muted-foreground); font-size: 9.5px; }

.reach {
  fill: var(--boat);
  fill-opacity: 0.07;
  stroke: var(--boat);
  stroke-opacity: 0.5;
  stroke-dasharray: 3 3;
}

.hull { fill: var(--boat); }

.turbine circle { fill: var(--card); stroke: var(--input); }
.alone { color: var(--destructive); }
.manned circle { fill: currentColor; stroke: currentColor; }
.manned text { fill: currentColor; font-weight: 700; }

small { margin-top: -5px; color: var(--muted-foreground); font-size: 11px; }
