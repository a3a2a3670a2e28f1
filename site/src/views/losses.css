.charts { display: grid; grid-template-columns: minmax(0, 3fr) minmax(0, 2fr); gap: 10px; }
#left-out { margin: 0; }
.buttons { display: flex; gap: 4px; }

@media (width < 900px) {
  .charts { grid-template-columns: minmax(0, 1fr); }
}
