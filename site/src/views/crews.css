.board { display: grid; grid-template-columns: repeat(auto-fit, minmax(220px, 1fr)); gap: 10px; }

.people { min-height: 180px; }
.person, .duties p { display: grid; line-height: 1.35; }
b { font-weight: 600; }
small { color: var(--muted-foreground); font-size: 12px; }

.duties {
  display: grid;
  gap: 8px;
  padding-top: 10px;
  border-top: 1px solid var(--border);
  overflow-wrap: anywhere;
}

.panel { position: relative; }
.nobody { position: absolute; top: 40px; left: 14px; pointer-events: none; }
