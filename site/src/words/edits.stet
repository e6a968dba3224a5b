// Turns what was typed or pasted in the grid into changes to the sheet.
import fields
import ../rules/sheet { Sheet }
import ../rules/style { Change, Refusal }
import ./cell_text { label }
import ./style_row { StyleRow, cell_for }

// Enters the fields of `row` that are named in `changed`. The row's type has checked their text,
// but a loom may be one that the sheet doesn't have.
pub fn enter_row(edit sheet: Sheet, row: StyleRow, changed: [Text]) {
  var changes = List<Change>()
  for typed in fields.values(row) {
    if changed.has(typed.name) and cell_for(typed.name) is some(cell) {
      change =
        cell_text.read(cell, typed.text, row.unit, sheet.looms) else fail Refusal.no_such_loom
      changes.push(change)
    }
  }

  sheet.change_style(row.id, changes)
}

pub fn why(refusal: Refusal) -> Text {
  match refusal {
    :locked(cell) => "{label(cell)} is locked."
    :cannot_open(cell) => "{label(cell)} can't be left open."
    :two_open => "Only one cell in a row can be left open."
    :no_such_loom => "Choose one of the mill's looms."
  }
}
