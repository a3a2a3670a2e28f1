p { margin: 0; }

.need { display: grid; grid-template-columns: minmax(0, 1fr) 140px; align-items: center; gap: 12px; }
.need span { overflow-wrap: anywhere; }
