import ../rules/allowances { Allowances }
import ../rules/helpers { test_loom }
import ../rules/loom { Loom }
import ../rules/style { Change, Style }

test "the row's checks pass whatever a style holds" (changes: List<Change>, loom: Loom) {
  var style = Style(1, "Bath", loom.id)
  for change in changes {
    if change is :enter(:loom(_)) { continue }
    style = style.changed([change]) catch _ { continue }
  }

  space = if loom.name.char_count() == 1 { " " } else { "" }
  expect row_for(Plan(style, loom, Allowances {}), []).loom == "{space}{loom.name}"
}

test "each cell has a field of the row" (cell: Cell) {
  expect cell_for(field_for(cell)) == cell
  expect fields.blank<StyleRow>.any(field => field.name == field_for(cell))
}

test "each field of a row reads back as its own cell, and has that cell's lock" (
  changes: List<Change>,
  lock: Cell,
) {
  var style = Style(1, "Bath", 1)
  for change in changes {
    if change is :enter(:loom(_) | :name(_)) { continue }
    style = style.changed([change]) catch _ { continue }
  }

  style.set_locked(lock, true)
  plan = Plan(style, test_loom, Allowances {})
  row = row_for(plan, [])
  for field in fields.values(row) {
    cell = cell_for(field.name) else continue
    expected = plan.shown(cell).map(entry => Change.enter(entry)) else Change.open(cell)
    expect cell_text.read(cell, field.text, row.unit, [test_loom]) == expected
    expect row.locked.has(field.name) == style.is_locked(cell)
  }
}
