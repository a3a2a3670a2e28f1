.band {
  display: grid;
  grid-template-columns: var(--label-width) 1fr;
  border-top: 1px solid var(--border);
}

.band:first-child { border-top: 0; }

.labels {
  position: sticky;
  left: 0;
  z-index: 1;
  padding-inline: 10px;
  border-right: 1px solid var(--border);
  background: var(--card);
}

/* There's a faint line at each of the sixteen hours. */
.plot {
  position: relative;
  overflow: clip;
  isolation: isolate;
  background: linear-gradient(to left, var(--hairline) 1px, transparent 0) 0 0 / calc(100% / 16) 100%;
}

.cursor { position: absolute; inset-block: 0; border-left: 1px solid var(--input); opacity: 0.6; }
