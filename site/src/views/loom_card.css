.figures { display: grid; grid-template-columns: repeat(3, minmax(0, 1fr)); gap: 8px; margin: 0 }
.figures dt { color: var(--muted-foreground); font-size: .75rem; font-weight: 400 }
.figures dd { margin: 0; font-variant-numeric: tabular-nums }
.figures.large dd { font-size: 1.35rem; font-weight: 600 }
.loom-card { display: grid; grid-template-columns: minmax(0, 1fr); gap: 12px }
.loom-card > header { display: flex; flex-wrap: wrap; align-items: baseline; gap: 0 12px }
.loom-card > header > * { margin: 0; overflow-wrap: anywhere }
.loom-card h2 { font-size: 1.4rem }
.verdict {
  display: grid;
  grid-template-columns: auto minmax(0, 1fr);
  gap: 8px 10px;
  padding: 10px 14px;
  border-radius: var(--radius);
  background: var(--made);
}
.verdict > :global(svg) { width: 20px; height: 20px; color: var(--made-text) }
.verdict p { margin: 0 }
.verdict.refused { background: var(--refused) }
.verdict.refused > :global(svg) { color: var(--refused-text) }
