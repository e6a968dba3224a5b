.fits ul { display: grid; gap: 12px; margin: 0; padding: 0; list-style: none }
.fits li { margin: 0 }
.fit-title { display: flex; align-items: center; gap: 8px; min-height: 28px; margin-bottom: 3px }
.fit-summary { flex: 1; color: var(--muted-foreground); font-size: .8125rem }
.fits svg { display: block; width: 100%; height: 26px }
.fits .reed { fill: var(--muted); stroke: var(--border); vector-effect: non-scaling-stroke }
.fits .selvage { fill: var(--ground) }
.fits .towel { fill: var(--pile); opacity: .45 }
.fits .chosen .towel { opacity: 1 }
