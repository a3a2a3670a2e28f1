.title-row .hint { margin-inline-end: auto; }

/* Where it fits, the timeline stays in view while the panels beside it are scrolled. */
@media (width >= 1240px) and (height >= 780px) {
  .day { position: sticky; top: 8px; }
}
