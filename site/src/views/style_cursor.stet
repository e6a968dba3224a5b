// The grid's state: its rows, its columns and where the cursor is.
import extra/data_table
import extra/data_table/cells
import extra/data_table/grid
import widgets/toasts
import ../words/edits
import ../words/style_row { StyleRow, cell_for, row_for }
import ../worksheet
import ./style_columns { ColumnSet, columns }

pub var column_set = ColumnSet.construction

live rows = worksheet.plans.map(plan => row_for(plan))
live shown_columns = columns(@column_set, worksheet.sheet.looms)

pub live table = data_table.table(@rows, row => "{row.id}", @shown_columns, is_paged: false)

pub live cursor =
  grid.cursor(@table, can_edit: (_, field) => cell_for(field) is not none, on.edit: enter(value))

// The plan for the row that the cursor is in.
pub live plan = if @cursor.cell is some(at) { worksheet.plans.get(at.line) } else { none }

// The styles in the rows that are selected.
live selected = if @cursor.block is some(block) {
  worksheet.sheet.styles[block.top..=block.bottom].map(style => style.id)
} else {
  []
}

pub fn show_columns(set: ColumnSet) { @column_set = set }

// A paste is taken whole or not at all.
fn enter(typed: [grid.Edit<StyleRow>]) {
  var sheet = worksheet.draft()
  for row in typed {
    edits.enter_row(edit sheet, row.after, row.fields) catch e {
      return toasts.show("{e.reason} Nothing was changed.", kind: :error)
    }
  }

  worksheet.save(sheet)
}

pub fn add_style() {
  var sheet = worksheet.draft()
  id = sheet.add_style()
  worksheet.save(sheet)
  go_to_style(id)
}

pub fn duplicate_style() {
  original = @plan?.style.id else return
  var sheet = worksheet.draft()
  id = sheet.duplicate_style(original) else return
  worksheet.save(sheet)
  go_to_style(id)
}

pub fn remove_styles() {
  ids = @selected
  var sheet = worksheet.draft()
  for id in ids { sheet.remove_style(id) }
  worksheet.save(sheet)
  toasts.show("Removed {ids.size.with_noun("style", "styles")}. Undo will put that back.")

  // What was selected has gone, and the selection mustn't slide onto the rows below.
  if @cursor.cell is some(at) { @cursor.go_to(at) }
}

pub fn go_to_style(id: Int) {
  line = worksheet.sheet.styles.find_where(style => style.id == id) else return
  @cursor.go_to(cells.Cell { line, column: 0 })
  Window.focus(@cursor.id)
}
