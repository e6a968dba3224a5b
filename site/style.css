@import "stet/look";

/* Indigo dye on unbleached cotton. */
@palette { color: #2f4b8f; gray: warm }

:root {
  --radius: 6px;
  --font-heading: "Iowan Old Style", "Palatino Linotype", Palatino, Georgia, serif;
  --paper: light-dark(#f6f2e9, #171615);
  --indigo: light-dark(#24386b, #1b2745);
  --solved: light-dark(#fff0c2, #453812);
  --solved-text: light-dark(#6b4700, #ffd978);
  --refused: light-dark(#fde4df, #4a1f1a);
  --refused-text: light-dark(#a3261a, #ffa99e);
  --pile: light-dark(#3f63b5, #86a5ee);
  --ground: light-dark(#b4552d, #e8926c);
  --weft: light-dark(#c9a24a, #c9a24a);
  --made: light-dark(#e3f1e4, #16301f);
  --made-text: light-dark(#1d6b3f, #7fd6a2);
}

html, body { background: var(--paper) }

/* The frame. The masthead's lower edge is a row of terry loops. */

.masthead {
  position: relative;
  display: flex;
  flex-wrap: wrap;
  align-items: center;
  gap: 8px 24px;
  padding: 12px 24px 10px;
  background: var(--indigo);
  color: #fff;
}

.masthead::after {
  content: "";
  position: absolute;
  inset: 100% 0 auto;
  height: 9px;
  background: radial-gradient(ellipse 5px 8px at 6px 0, transparent 55%, var(--indigo) 62% 94%, transparent) 0 0 / 12px 9px;
}

.masthead hgroup { display: flex; flex-wrap: wrap; align-items: baseline; gap: 0 16px }
.masthead h1 { font-size: 1.35rem; font-weight: 600; letter-spacing: 0 }
.masthead p { margin: 0; color: #c9d3ee }

.masthead .actions { display: flex; gap: 2px; margin-inline-start: auto }
.masthead .actions > button { color: #fff }
.masthead .actions > button:is(:hover, [aria-expanded=true]) { background: #ffffff22 }

main {
  display: grid;
  grid-template-columns: minmax(0, 1fr);
  gap: 16px;
  max-width: 1680px;
  margin: 0 auto;
  padding: 20px 24px 48px;
}

.toolbar { display: flex; flex-wrap: wrap; align-items: center; gap: 6px; margin-bottom: 8px }
.toolbar .divider { width: 1px; height: 20px; background: var(--border) }
.toolbar .end { margin-inline-start: auto }

/* The grids. */

.sheet {
  max-height: 46vh;
  margin: 0;
  padding: 0;
  border: 1px solid var(--border);
  border-radius: var(--radius);
  background: var(--background);
}
.sheet :is(th, td) {
  padding-inline: 8px;
  border-inline-end: 1px solid color-mix(in srgb, var(--border) 55%, transparent);
}
.sheet :is(th, td):first-child { padding-inline-start: 12px }
.sheet :is(th, td):last-child { border-inline-end: 0 }

/* A column grows to fit its figures, so that none is cut off. Names don't widen theirs. */
:is(.sheet, .report) .table-fixed { table-layout: auto }
:is(.sheet, .report) .table-fixed th { min-width: var(--width) }
:is(.sheet, .report) .table-fixed td { max-width: 0 }
:is(.sheet, .report) .table-fixed td:is(.numeric, :has(.field-verdict)) { max-width: none }
.sheet td.numeric input { field-sizing: content; min-width: max-content; padding-inline: 0 }
.sheet td input[role=combobox] { padding-inline: 0 }

/* A heading's second line is its unit. */
:is(.sheet, .report) th {
  height: auto;
  padding-block: 6px;
  background: var(--muted);
  font-size: .75rem;
  line-height: 1.3;
  vertical-align: top;
}
:is(.sheet, .report) :is(th, th *) { white-space: pre-line }
:is(.sheet, .report) :is(th, th *)::first-line {
  color: var(--foreground);
  font-size: .8125rem;
  font-weight: 600;
}

.styles tr:has(.is-current) {
  --row-background: color-mix(in srgb, var(--pile) 9%, var(--background));
}
.sheet td:has(.open) { background: var(--solved) }
.sheet td:has(.open.refused, .at-fault) { background: var(--refused) }
.cell svg {
  width: 11px;
  height: 11px;
  margin-inline-end: 4px;
  color: var(--muted-foreground);
  vertical-align: -1px;
}
.cell.open { color: var(--solved-text); font-weight: 700 }
.cell.field-name { font-weight: 600 }
.cell.field-verdict { color: var(--made-text); font-size: .8125rem }
.cell.refused:is(.open, .at-fault, .field-verdict) { color: var(--refused-text) }

.false-news [role=status] { visibility: hidden }
.under-grid {
  display: flex;
  flex-wrap: wrap;
  justify-content: space-between;
  gap: 4px 24px;
  margin-top: 6px;
  color: var(--muted-foreground);
  font-size: .8125rem;
}
.hint { margin: 0 }
.hint strong { color: var(--foreground) }
.legend { display: flex; flex-wrap: wrap; gap: 4px 16px; margin: 0; padding: 0; list-style: none }
.legend li { display: flex; align-items: center; gap: 6px; margin: 0 }
.legend svg { width: 12px; height: 12px }
.swatch { width: 12px; height: 12px; border: 1px solid #0003; border-radius: 3px }
.swatch.solved { background: var(--solved) }
.swatch.refused { background: var(--refused) }

/* The reports. */

.reports [role=tabpanel] { padding-top: 12px }
.report { margin: 0; padding: 0 }
.report :is(th, td) { padding-inline: 8px }
.report td { white-space: normal }
.report .numeric + :not(.numeric) { padding-inline-start: 24px }

.panels { display: grid; grid-template-columns: repeat(12, minmax(0, 1fr)); gap: 12px }
.panel {
  grid-column: span 12;
  min-width: 0;
  padding: 14px 16px;
  border: 1px solid var(--border);
  border-radius: var(--radius);
  background: var(--background);
}
.panel h3 { margin: 0 0 10px; font-size: 1.05rem }
.panel h4 {
  margin: 12px 0 4px;
  padding-top: 10px;
  border-top: 1px solid var(--border);
  font: 600 .8125rem var(--font-sans);
}

.panel > header {
  display: flex;
  flex-wrap: wrap;
  align-items: center;
  justify-content: space-between;
  gap: 8px;
  min-height: 34px;
  margin-bottom: 10px;
}
.panel > header h3 { margin: 0 }
.note { margin: 10px 0 0; color: var(--muted-foreground); font-size: .8125rem }
.allowances .fields {
  display: grid;
  grid-template-columns: repeat(auto-fit, minmax(170px, 1fr));
  gap: 16px;
  align-items: start;
}
.warp-mark { min-width: 24px; justify-content: center; font-weight: 700 }
.left-out { margin: 0 0 12px }

@media print, (width >= 1000px) {
  .panel:is(.section, .chart) { grid-column: span 4 }
  /* A refused style has only the chart and the looms. */
  .panel.chart:first-child + .fits { grid-column: span 8 }
  .panel:is(.fits, .by-style) { grid-column: span 5 }
  .panel.settings { grid-column: span 4 }
  .panel:is(.stages, .order) { grid-column: span 7 }
}

.help { width: min(640px, 100vw - 32px); max-width: none }
.help h2 { outline: none }
.help li + li { margin-top: 6px }

@media (width < 1400px) {
  .masthead p { display: none }
}

@media (width < 640px) {
  .masthead, main { padding-inline: 12px }
  .masthead .actions { flex: 1; justify-content: space-between }
  /* The buttons keep their names for a screen reader. */
  .masthead .actions > button > span {
    position: absolute;
    width: 1px;
    overflow: hidden;
    clip-path: inset(50%);
  }
  .toolbar .divider { display: none }
  .toolbar .end { margin-inline-start: 0 }
  .reports [role=tablist] { flex-wrap: wrap; row-gap: 0 }
  .panel { padding: 12px }
}

@media screen {
  /* With display: none, a long table wouldn't draw its rows for the printer. */
  .sheet.printed { height: 0; min-height: 0; border: 0; overflow: hidden; visibility: hidden }
}

@media print {
  .masthead { padding: 0; background: none; color: inherit }
  .masthead::after, .masthead p, .actions, .toolbar, .under-grid, .remedies, [role=tablist], .panel button {
    display: none !important;
  }
  html, body { background: none }
  body { zoom: .8 }
  main { padding: 8px 0 }
  .sheet { max-height: none }
  .split-on-paper > :not(.printed) { display: none }
  .printed + .printed { margin-top: 12px }
  .printed + .printed th { width: auto }
  /* Paper can't scroll, so figures take only the room that they need, and names wrap in the rest. */
  main { overflow-wrap: anywhere }
  :is(th, td.numeric, .field-verdict) { overflow-wrap: normal }
  .fit-summary { min-width: 40% }
  :is(.sheet, .report) :is(th, td) { padding-inline: 5px }
  :is(.sheet, .report) .table-fixed th.numeric { min-width: 0 }
  /* By style goes under the order if their figures don't fit side by side. */
  .panels:has(.by-style) { display: flex; flex-wrap: wrap }
  .panel.stock { width: 100% }
  .panel.order { flex: 7; min-width: min-content }
  .panel.by-style { flex: 5; min-width: min-content }
  .panel, .sheet tr { break-inside: avoid }
}

@page { size: landscape; margin: 10mm }
