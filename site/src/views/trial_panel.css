.slider { display: flex; align-items: center; gap: 10px; font-size: 13px; white-space: nowrap; }
label { font-size: inherit; font-weight: 400; }
input { width: 150px; min-height: 0; height: 24px; }
output { width: 64px; font-weight: 600; }

.trial {
  --problem: var(--warning);
  --problem-soft: var(--warning-soft);
  border: 1px dashed var(--warning-mark);
}

h2 { color: var(--warning); }
