.share {
  display: block;
  width: fit-content;
  margin-block: 1px;
  padding: 2px 7px;
  border-left: 3px solid var(--boat);
  border-radius: 0;
  background: color-mix(in srgb, var(--boat) 13%, var(--card));
  font-size: 12px;
  white-space: nowrap;
}
