.ruled { --row-background: var(--card); border: 0; border-radius: 0; font-size: 12.5px; }

.ruled :global(th), .ruled :global(td) {
  height: auto;
  padding: 4px 14px 4px 0;
  background: none;
  font-size: inherit;
  vertical-align: baseline;
}

.ruled :global(th) { border-bottom: 1px solid var(--foreground); }
.ruled :global(tr > :first-child) { text-align: start; }
.ruled :global(tr > :last-child) { padding-right: 0; }

.muted { margin-left: 6px; overflow-wrap: anywhere; }

@media print {
  .ruled :global(th), .ruled :global(td) { padding-block: 2px; }
}
