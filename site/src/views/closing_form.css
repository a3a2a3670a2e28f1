p { margin: 0; }
.need span { overflow-wrap: anywhere; }
