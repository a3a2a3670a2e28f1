.planner {
  display: grid;
  grid-template-columns: minmax(0, 1fr) 336px;
  align-items: start;
  gap: 18px;
}

@media (width < 1100px) {
  .planner { grid-template-columns: minmax(0, 1fr); }
  aside { grid-template-columns: repeat(auto-fit, minmax(280px, 1fr)); align-items: start; }
}
