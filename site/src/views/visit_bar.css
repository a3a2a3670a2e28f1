.visit { position: absolute; inset-inline: 0; }

.work, .transfer, .wait, .wait-note, .stranded { top: 3px; height: 22px; line-height: 22px; }

.work { z-index: 1; container-type: inline-size; }

.bar {
  position: relative;
  display: flex;
  align-items: center;
  gap: 6px;
  width: 100%;
  height: 100%;
  min-height: 0;
  padding: 0 9px;
  border: 1px solid var(--input);
  border-radius: 0;
  background: var(--secondary);
  font-size: 12px;
  white-space: nowrap;
  cursor: grab;
  touch-action: pan-y;
}

/* These give the ends of a bar their own cursor. */
.bar::before, .bar::after {
  content: "";
  position: absolute;
  inset-block: 0;
  width: 7px;
  cursor: ew-resize;
}

.bar::before { left: 0; }
.bar::after { right: 0; }

.bar:hover { border-color: var(--foreground); }

.bar[aria-pressed="true"] {
  border-color: var(--foreground);
  box-shadow: inset 0 0 0 1px var(--foreground);
}

.bar.clashing { border-color: var(--destructive); background: var(--destructive-soft); }
.bar.missed { border-style: dashed; color: var(--destructive); }

.words { flex: 1; overflow: hidden; text-align: start; text-overflow: ellipsis; }
.hours { color: var(--muted-foreground); font-size: 11px; }

@container (width < 240px) {
  .hours { display: none; }
}

.transfer {
  z-index: 1;
  display: flex;
  align-items: center;
  justify-content: center;
  height: 24px;
  overflow: hidden;
  background: var(--boat);
  color: var(--card);
  cursor: ew-resize;
  touch-action: pan-y;
}

.transfer.fulmar { height: 27px; }

.wait { background: var(--waiting-hatch); pointer-events: none; }

.wait-note, .stranded {
  padding-left: 6px;
  font-size: 11px;
  font-weight: 600;
  white-space: nowrap;
  pointer-events: none;
}

.wait-note { color: var(--warning); }
.stranded { padding-left: 3px; background: var(--danger-hatch); color: var(--destructive); }

/* The words hide any boat's line that passes behind them, but never another visit's transfer. */
.stranded span { padding: 2px 3px; background: var(--card); }

.ring, .unreached, .cut-off { z-index: 2; pointer-events: none; }
.ring { top: 3px; height: 24px; outline: 2px solid var(--destructive); outline-offset: 1px; }

.ring.unmet {
  background: var(--destructive-soft);
  color: var(--destructive);
  font-weight: 700;
  line-height: 24px;
  text-align: center;
}

.ring.early { outline: 2px dashed var(--warning-mark); outline-offset: 3px; }

.unreached, .cut-off {
  top: 3px;
  height: 22px;
  border-bottom: 3px solid var(--destructive);
  background: var(--danger-hatch);
}

.cut-off { border-bottom-style: dotted; }
