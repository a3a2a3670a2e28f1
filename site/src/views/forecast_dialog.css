small { white-space: normal; }

.two-ways { width: min(860px, 100vw - 32px); max-width: none; }
.sources { display: grid; grid-template-columns: repeat(auto-fit, minmax(min(300px, 100%), 1fr)); gap: 16px 32px; }
.sources section { display: grid; grid-template-columns: minmax(0, 1fr); align-content: start; gap: 8px; }

/* Close has the focus, which would otherwise scroll a short window past the bulletins. */
.row { position: sticky; bottom: 0; background: var(--popover); box-shadow: 0 12px 0 18px var(--popover); }
