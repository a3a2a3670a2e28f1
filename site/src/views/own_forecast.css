form { display: grid; align-content: start; gap: 8px; }
textarea { height: 9.5em; font-family: var(--font-mono); font-size: 13px; white-space: pre; }
small { white-space: normal; }
.alert { margin: 0; }
button { justify-self: start; }
