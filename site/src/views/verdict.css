.approval { font-weight: 600; overflow-wrap: anywhere; }

.checks { display: flex; flex-wrap: wrap; gap: 2px 16px; margin: 0; padding: 0; list-style: none; }

.problems {
  display: grid;
  grid-auto-rows: max-content;
  gap: 6px;
  max-height: 250px;
  overflow-y: auto;
}

.problem {
  display: grid;
  gap: 1px;
  padding: 7px 10px;
  border-left: 2px solid var(--problem, var(--destructive));
  border-radius: 0;
  background: var(--problem-soft, var(--destructive-soft));
  font-size: 13px;
  line-height: 1.35;
  text-align: start;
  white-space: normal;
}

.problem b { color: var(--problem, var(--destructive)); }
