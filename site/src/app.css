.masthead {
  display: flex;
  flex-wrap: wrap;
  align-items: center;
  gap: 0 28px;
  padding-inline: max(var(--gutter), (100% - 1640px) / 2);
  border-bottom: 1px solid var(--border);
  background: var(--card);
}

.name { display: flex; align-items: baseline; gap: 10px; margin: 0; padding-block: 9px; }
.name b { font-family: var(--font-heading); font-size: 19px; }
.name span { color: var(--muted-foreground); font-size: 13px; }

.screens { align-self: stretch; max-width: 100%; margin: 0; border: 0; box-shadow: none; }
.screen { margin: 0; padding: 0; }

@media screen {
  main {
    display: grid;
    grid-template-columns: minmax(0, 1fr);
    gap: 12px;
    padding: 14px max(var(--gutter), (100% - 1640px) / 2) 48px;
  }
}

@media (640px <= width < 1360px) {
  .name span { display: none; }
}

@media (width < 640px) {
  .screens { flex: 1 0 100%; order: 1; justify-content: space-between; gap: 8px; }
  .screens :global([role="tab"]) { font-size: 13px; }
}
