.share {
  display: block;
  width: fit-content;
  margin-block: 1px;
  padding: 2px 7px;
  border-left: 3px solid var(--boat);
  border-radius: 0;
  background: color-mix(in srgb, var(--boat) 13%, var(--card));
  font-size: 12px;
  white-space: nowrap;
}

/* The table would indent Monday, as it does any column that follows one of numbers. On a phone its
   rows are cards, which need their own padding. */
@media (width > 48rem) {
  .tabular :global(tr > :nth-child(n + 6):not(:last-child)) { padding-inline: 12px 0; }
}
