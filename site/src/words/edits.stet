// Turns what was typed or pasted in the grid into changes to the sheet.
import fields
import ../rules/sheet { Sheet }
import ../rules/style { Change, Refusal }
import ./cell_text { Unreadable, label }
import ./style_row { StyleRow, cell_for }

// `reason` is a sentence for the planner.
pub data Rejected { reason: Text }

// Enters the fields of `row` that are named in `changed`.
pub fn enter_row(edit sheet: Sheet, row: StyleRow, changed: [Text]) {
  style = sheet.styles.first_where(it => it.id == row.id) else return
  (name, unit) = (style.name, style.target.unit)
  var changes = List<Change>()
  for typed in fields.values(row) {
    if changed.has(typed.name) and cell_for(typed.name) is some(cell) {
      changes.push(cell_text.read(cell, typed.text, unit, sheet.looms) catch e {
        fail Rejected { reason: "{name}: {e.advice}" }
      })
    }
  }

  sheet.change_style(row.id, changes) catch e { fail Rejected { reason: "{name}: {why(e)}" } }
}

pub fn why(refusal: Refusal) -> Text {
  match refusal {
    :locked(cell) => "{label(cell)} is locked."
    :cannot_open(cell) => "{label(cell)} can't be left open."
    :two_open => "Only one cell in a row can be left open."
    :no_such_loom => "Choose one of the mill's looms."
  }
}
