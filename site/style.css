@import "stet/look";

@palette { color: #1f4e79; gray: cool; buttons: ink }

/* Color is kept for meaning: one for each boat, red for a clash, and amber for a wait or a trial. */
:root {
  --radius: 4px;
  --font-size: 14px;
  --spacing: 3.5px;
  --gutter: clamp(10px, 2vw, 20px);
  --font-heading: "Iowan Old Style", Charter, Georgia, "Liberation Serif", serif;
  --hairline: color-mix(in srgb, var(--border) 50%, transparent);
  --waiting-hatch: repeating-linear-gradient(135deg, var(--warning-mark) 0 1.5px, var(--warning-soft) 0 5px);
  --danger-hatch: repeating-linear-gradient(135deg, color-mix(in srgb, var(--destructive) 18%, transparent) 0 1.5px, transparent 0 5px);
  font-variant-numeric: tabular-nums;
}

.kittiwake { --boat: light-dark(#1f5aa6, #7fb2f2); }
.fulmar { --boat: light-dark(#0b7a66, #4fc7ab); }

@media screen {
  html, body { background: var(--sidebar); }
}

h1 { margin: 0; font-size: 22px; letter-spacing: 0; }

/* A message may name her forecast, which can be one long word. */
[data-kind] { overflow-wrap: anywhere; }

dialog h3 { font-family: var(--font-heading); font-size: 20px; }

h2 {
  margin: 0;
  color: var(--muted-foreground);
  font-family: var(--font-sans);
  font-size: 11px;
  font-weight: 600;
  letter-spacing: 0.08em;
  text-transform: uppercase;
}

/* A heading, with a hint or some buttons at the other end of its row. */
.title-row {
  display: flex;
  flex-wrap: wrap;
  align-items: center;
  justify-content: space-between;
  gap: 4px 16px;
}

.title-row p { margin: 0; color: var(--muted-foreground); font-size: 13px; }

.panel {
  display: grid;
  grid-template-columns: minmax(0, 1fr);
  align-content: start;
  gap: 9px;
  padding: 12px 14px 14px;
  border: 1px solid var(--border);
  border-radius: var(--radius);
  background: var(--card);
  font-size: 13px;
}

.panel p { margin: 0; }

/* A screen's parts, one above another. None of them can make it wider than the window. */
.pile { display: grid; grid-template-columns: minmax(0, 1fr); align-content: start; gap: 10px; }

.panel.tabular { --row-background: var(--card); padding-block: 4px; }
.panel.tabular :is(table, th) { background: var(--card); }
.panel.tabular tr:last-child td { border-bottom: 0; }

.with-aside {
  display: grid;
  grid-template-columns: minmax(0, 1fr) 336px;
  align-items: start;
  gap: 18px;
}

@media (width < 1240px) {
  .with-aside { grid-template-columns: minmax(0, 1fr); gap: 10px; }
  aside.pile { grid-template-columns: repeat(auto-fit, minmax(300px, 1fr)); align-items: start; }
}

@page { margin: 16mm; }

@media print {
  :root { --background: white; }
  .screen-only { display: none !important; }
  .pile, .with-aside { display: block; }
}
