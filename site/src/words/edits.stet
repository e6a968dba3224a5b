// Turns what was typed or pasted in the grid into changes to the sheet.
import fields
import ../rules/loom { Loom }
import ../rules/sheet { Sheet }
import ../rules/style { Change, Refusal }
import ./cell_text { label }
import ./style_row { StyleRow, cell_for }

// Enters the fields of `row` that are named in `changed`. The row's type has checked their text,
// but a loom may be one that the sheet doesn't have.
pub fn enter_row(edit sheet: Sheet, row: StyleRow, changed: [Text]) {
  var changes = List<Change>()
  for typed in fields.values(row) {
    if changed.has(typed.name) and cell_for(typed.name) is some(cell) {
      change =
        cell_text.read(cell, typed.text, row.unit, sheet.looms) else fail Refusal.no_such_loom
      changes.push(change)
    }
  }

  sheet.change_style(row.id, changes)
}

// Takes only the `changed` fields from `typed`, since another tab may have changed the rest.
// Returns none if two of the loom's limits would then cross.
pub fn enter_in_loom(newest: Loom, typed: Loom, changed: [Text]) -> Loom? {
  var texts = Map.of(fields.values(newest), field => (field.name, field.text))
  for field in fields.values(typed) {
    // Spare spaces don't show on the page, so they mustn't be what tells two names apart.
    if changed.has(field.name) { texts[field.name] = field.text.words().list().join(" ") }
  }

  fields.read<Loom>(texts)
}

pub fn why(refusal: Refusal) -> Text {
  match refusal {
    :locked(cell) => "{label(cell)} is locked."
    :cannot_open(cell) => "{label(cell)} can't be left open."
    :two_open => "Only one cell in a row can be left open."
    :needs_weight => "Type a weight first, so that there's a target to solve for."
    :no_such_loom => "Choose one of the mill's looms."
  }
}
