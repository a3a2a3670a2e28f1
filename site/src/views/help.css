ul { display: grid; gap: 4px; margin: 0; padding-left: 18px; }
li { margin: 0; }
code { white-space: nowrap; }

/* Close has the focus, which would otherwise scroll a short window past the first rules. */
.row { position: sticky; bottom: 0; background: var(--popover); box-shadow: 0 12px 0 18px var(--popover); }
