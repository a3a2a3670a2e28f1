ul { display: grid; gap: 2px; margin: 0; padding: 0; list-style: none; }
li { margin: 0; }
li, .standing { overflow-wrap: anywhere; }

@media (width > 48rem) {
  .tabular :global(td) { padding-block: 8px; vertical-align: baseline; }
}

/* On a phone a row is a card, and each of its parts needs the whole width. */
@media (width <= 48rem) {
  .tabular :global(td) { flex-basis: 100%; }
}
