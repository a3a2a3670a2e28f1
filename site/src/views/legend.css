ul {
  display: flex;
  flex-wrap: wrap;
  gap: 4px 20px;
  margin: 0;
  padding: 0;
  color: var(--muted-foreground);
  font-size: 12px;
  line-height: 14px;
  list-style: none;
}

li { display: flex; align-items: center; gap: 6px; margin: 0; }
span { display: flex; align-items: center; justify-content: center; width: 20px; height: 13px; }

.line { height: 2px; background: var(--boat); }
.transfer { width: 14px; background: var(--muted-foreground); color: var(--card); }
.waiting { background: var(--waiting-hatch); }
.exposed { border-bottom: 2px solid var(--destructive); background: var(--danger-hatch); }
.cut-off { border-bottom-style: dotted; }
.early { height: 0; border-top: 2px dashed var(--warning-mark); }
