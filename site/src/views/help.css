ul { display: grid; gap: 4px; margin: 0; padding-left: 18px; }
li { margin: 0; }
