.paper, .contents {
  display: grid;
  grid-template-columns: minmax(0, 1fr);
  gap: 22px;
  margin: 0;
  font-size: 13px;
}

.paper p { margin: 0; }

.paper header {
  display: flex;
  flex-wrap: wrap;
  align-items: start;
  justify-content: space-between;
  gap: 12px;
  padding-bottom: 14px;
  border-bottom: 2px solid var(--boat);
}

h3 { margin: 6px 0 2px; font-family: var(--font-heading); font-size: 32px; line-height: 1.1; }
.paper section h2 { margin-bottom: 6px; color: var(--foreground); }

.stamp { padding: 7px 16px; border: 3px double; font-size: 12px; text-align: center; }
.stamp b { display: block; font-size: 15px; letter-spacing: 0.14em; text-transform: uppercase; }

dl { display: flex; flex-wrap: wrap; justify-content: space-between; gap: 10px 24px; margin: 0; }
dl div { display: block; }
dt { color: var(--muted-foreground); font-size: 11px; }
dd { margin: 0; font-weight: 600; overflow-wrap: anywhere; }

.stand-down { padding-block: 20px; font-family: var(--font-heading); font-size: 20px; font-weight: 600; }

footer { display: grid; grid-template-columns: repeat(3, 1fr); gap: 24px; margin-top: 28px; }

footer span {
  padding-top: 4px;
  border-top: 1px solid var(--foreground);
  color: var(--muted-foreground);
  font-size: 11px;
}

@media screen {
  .paper {
    padding: clamp(16px, 4vw, 48px) max(16px, (100% - 760px) / 2);
    border: 1px solid var(--border);
    background: var(--card);
  }
}

@media print {
  .paper + .paper { break-before: page; }

  /* A table's head is repeated, so no page of a long sheet is without its boat, day and stamp. */
  .paper { display: table; width: 100%; table-layout: fixed; }
  .letterhead { display: table-header-group; break-inside: avoid; }
  .paper header { margin-bottom: 12px; }
  .contents { gap: 12px; }
  .standing-orders, footer { break-inside: avoid; }
  footer { break-before: avoid; }
}
