import ../rules/allowances { Allowances }
import ../rules/loom { Loom }
import ../rules/style { Change, Style }

test "the row's checks pass whatever a style holds" (changes: List<Change>, loom: Loom) {
  var style = Style(1, "Bath", loom.id)
  for change in changes {
    if change is :enter(:loom(_)) { continue }
    style = style.changed([change]) catch _ { continue }
  }

  expect row_for(Plan(style, loom, Allowances {}), []).loom == loom.name
}

test "each cell has a field of the row" (cell: Cell) {
  expect cell_for(field_for(cell)) == cell
  expect fields.blank<StyleRow>.any(field => field.name == field_for(cell))
}
