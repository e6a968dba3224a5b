// The commands that change the styles. Each is one step for Undo, and none knows where the grid's
// cursor is.
import extra/data_table/grid
import widgets/toasts
import ../rules/cell { Cell }
import ../rules/style { Change, Style }
import ../words/edits
import ../words/style_row { StyleRow }
import ../worksheet

// Returns the new style's id.
pub fn add() -> Int {
  var sheet = worksheet.draft()
  id = sheet.add_style()
  worksheet.save(sheet)
  id
}

// Returns the copy's id.
pub fn duplicate(original: Int) -> Int? {
  var sheet = worksheet.draft()
  id = try sheet.duplicate_style(original)
  worksheet.save(sheet)
  id
}

pub fn remove(ids: [Int]) {
  var sheet = worksheet.draft()
  for id in ids { sheet.remove_style(id) }
  worksheet.save(sheet)
  toasts.show("Removed {ids.size.with_noun("style", "styles")}. Undo will put that back.")
}

pub fn set_locked(cells: [(Style, Cell)], is_locked: Bool) {
  var sheet = worksheet.draft()
  for (style, cell) in cells { sheet.set_locked(style.id, cell, is_locked) }
  worksheet.save(sheet)
}

pub fn change(id: Int, changes: [Change]) {
  var sheet = worksheet.draft()
  sheet.change_style(id, changes) catch e { return toasts.show(edits.why(e), kind: :error) }
  worksheet.save(sheet)
}

// A paste is taken whole or not at all. Returns whether it was.
pub fn enter(typed: [grid.Edit<StyleRow>]) -> Bool {
  var sheet = worksheet.draft()
  for row in typed {
    edits.enter_row(edit sheet, row.after, row.fields) catch e {
      toasts.show("{edits.why(e)} Nothing was changed.", kind: :error)
      return false
    }
  }

  worksheet.save(sheet)
  true
}
