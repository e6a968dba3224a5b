.remedies { grid-column: 2; display: flex; flex-wrap: wrap; gap: 8px }
.remedies button {
  display: grid;
  justify-items: start;
  gap: 0;
  height: auto;
  padding: 6px 12px;
  border: 1px solid var(--border);
  background: var(--background);
  text-align: start;
  white-space: normal;
}
.remedies button:hover { border-color: var(--pile) }
.remedies small { color: var(--muted-foreground); font-weight: 400 }
