header { display: flex; align-items: start; justify-content: space-between; gap: 8px; }
h3 { margin: 0; font-size: 17px; letter-spacing: 0; overflow-wrap: anywhere; }

.fields { display: grid; grid-template-columns: repeat(3, minmax(0, 1fr)); gap: 8px 6px; }
label { gap: 2px; color: var(--muted-foreground); font-size: 12px; }
select { min-width: 0; padding-inline: 7px 20px; color: var(--foreground); font-size: 13px; }

.knock-ons {
  display: grid;
  gap: 5px;
  padding-top: 10px;
  border-top: 1px solid var(--border);
  line-height: 1.35;
}
