@import "stet/look";

@palette { color: #1f4e79; gray: cool; buttons: ink }

/* Color is kept for meaning: one for each boat, red for a clash, and amber for a wait or a trial. */
:root {
  --radius: 4px;
  --font-size: 14px;
  --spacing: 3.5px;
  --font-heading: "Iowan Old Style", Charter, Georgia, "Liberation Serif", serif;
  --hairline: color-mix(in srgb, var(--border) 50%, transparent);
  --waiting-hatch: repeating-linear-gradient(135deg, var(--warning-mark) 0 1.5px, var(--warning-soft) 0 5px);
  --danger-hatch: repeating-linear-gradient(135deg, color-mix(in srgb, var(--destructive) 18%, transparent) 0 1.5px, transparent 0 5px);
  font-variant-numeric: tabular-nums;
}

.kittiwake { --boat: light-dark(#1f5aa6, #7fb2f2); }
.fulmar { --boat: light-dark(#0b7a66, #4fc7ab); }

@media screen {
  html, body { background: var(--sidebar); }
}
