.chart svg { display: block; width: 100%; height: 270px }
.chart text { fill: var(--muted-foreground); font-size: 14px }
.chart :is(.end-weight, .target-label) { fill: var(--foreground); font-weight: 600 }
.chart .reach { fill: var(--muted) }
.chart .curve { fill: none; stroke: var(--pile); stroke-width: 2 }
.chart .choice { fill: var(--pile) }
.chart .target { stroke: var(--foreground); stroke-dasharray: 4 4 }
.chart .answer { fill: var(--solved); stroke: var(--solved-text); stroke-width: 2 }
.chart .answer.refused { fill: var(--refused); stroke: var(--refused-text) }
