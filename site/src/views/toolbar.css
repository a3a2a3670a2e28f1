.toolbar { display: flex; align-items: center; gap: 2px; max-width: 100%; margin-inline-start: auto; }

/* Her own forecast's name may be of any length. */
#forecast { flex-shrink: 1; min-width: 0; max-width: 300px; }
.source { overflow: hidden; text-overflow: ellipsis; }
