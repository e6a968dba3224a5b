.stock { display: flex; flex-wrap: wrap; align-items: center; gap: 8px 24px }
.stock h3 { margin: 0 }
.stock .fields { display: flex; flex-wrap: wrap; gap: 8px 20px }
.stock label { display: flex; align-items: center; gap: 8px; margin: 0 }
.stock .yarn { min-width: 2.25rem; text-align: end }
.stock .input { width: 8.5rem }
.stock input { text-align: end; font-variant-numeric: tabular-nums }
.stock .note { flex: 1 1 18rem; margin: 0 }
