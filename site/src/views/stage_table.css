.drawing-and-table {
  display: grid;
  grid-template-columns: 130px minmax(0, 1fr);
  gap: 16px;
  align-items: center;
}
.outlines { width: 100%; height: 200px; overflow: visible }
.outlines rect {
  stroke: var(--pile);
  stroke-width: 1;
  vector-effect: non-scaling-stroke;
  fill: color-mix(in srgb, var(--pile) 14%, transparent);
}
.outlines .stage-reed { stroke-dasharray: 3 3; fill: none }
.outlines .stage-hemmed { fill: var(--pile) }
.outlines .border { stroke: none; fill: var(--weft) }

@media (width < 640px) {
  .drawing-and-table { grid-template-columns: minmax(0, 1fr) }
  .drawing-and-table :global(td) { padding-inline: 4px; font-size: .8125rem }
}
