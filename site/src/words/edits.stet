// Turns what was typed or pasted in the grid into changes to the sheet.
import fields
import ../rules/cell { Cell }
import ../rules/loom { Loom }
import ../rules/loom_names { tidy_name }
import ../rules/sheet { Sheet }
import ../rules/style { Change, Refusal }
import ../rules/weight { Unit }
import ./cell_text { label }
import ./style_row { StyleRow, cell_for }

// Enters the fields of `row` that are named in `changed`.
pub fn enter_row(edit sheet: Sheet, row: StyleRow, changed: [Text]) {
  var changes = List<Change>()
  for typed in fields.values(row) {
    if changed.has(typed.name) and cell_for(typed.name) is some(cell) {
      changes.push(change_for(cell, typed.text, row.unit, sheet.looms))
    }
  }

  sheet.change_style(row.id, changes)
}

// The row's type has checked the text, but it doesn't know the mill's looms.
fn change_for(cell: Cell, typed: Str, unit: Unit, looms: [Loom]) -> Change {
  if cell_text.read(cell, typed, unit, looms) is some(change) { return change }
  if cell == :loom { fail Refusal.no_loom_called(typed) }
  panic("a StyleRow holds only text that its other cells can read")
}

// Takes only the `changed` fields from `typed`, since another tab may have changed the rest.
// Returns none if two of the loom's limits would then cross.
pub fn enter_in_loom(newest: Loom, typed: Loom, changed: [Text]) -> Loom? {
  var texts = Map.of(fields.values(newest), field => (field.name, field.text))
  for field in fields.values(typed) {
    if changed.has(field.name) { texts[field.name] = field.text }
  }

  if changed.has("name") { texts["name"] = tidy_name(typed.name) }
  fields.read<Loom>(texts)
}

pub fn why(refusal: Refusal) -> Text {
  match refusal {
    :locked(cell) => "{label(cell)} is locked."
    :cannot_open(cell) => "{label(cell)} can't be left open."
    :two_open => "Only one cell in a row can be left open."
    :needs_weight => "Type a weight first, so that there's a target to solve for."
    :no_such_loom => "Choose one of the mill's looms."
    :no_loom_called(name) => "No loom is called {name}."
  }
}
