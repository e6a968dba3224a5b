.section svg { display: block; width: 100%; height: 255px }
.section path { fill: none; stroke-linecap: round; stroke-linejoin: round }
.section path.pile { stroke: var(--pile) }
.section path.back { opacity: .55 }
.section path.ground { stroke: var(--ground) }
.section circle { fill: var(--weft) }
.section .rule { stroke: var(--muted-foreground); stroke-width: .06 }
.section text { fill: var(--foreground); font-size: .8px; font-weight: 600 }
.section .legend { justify-content: center; color: var(--muted-foreground); font-size: .8125rem }
.swatch.pile { background: var(--pile) }
.swatch.ground { background: var(--ground) }
.swatch.weft { background: var(--weft) }
