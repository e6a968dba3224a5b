// The grid's state: its rows, its columns and where the cursor is.
import extra/data_table
import extra/data_table/grid
import widgets/toasts
import ../words/edits
import ../words/style_row { StyleRow, cell_for, row_for }
import ../worksheet
import ./style_columns { ColumnSet, columns }

pub var column_set = ColumnSet.construction

live rows = worksheet.plans.map(plan => row_for(plan))
live shown_columns = columns(@column_set, worksheet.sheet.looms)

pub live table = data_table.table(@rows, row => "{row.id}", @shown_columns, is_paged: false)

pub live cursor =
  grid.cursor(@table, can_edit: (_, field) => cell_for(field) is not none, on.edit: enter(value))

pub fn show_columns(set: ColumnSet) { @column_set = set }

// A paste is taken whole or not at all.
fn enter(typed: [grid.Edit<StyleRow>]) {
  var sheet = copy worksheet.sheet
  for row in typed {
    edits.enter_row(edit sheet, row.after, row.fields) catch e {
      return toasts.show("{e.reason} Nothing was changed.", kind: :error)
    }
  }

  worksheet.save(sheet)
}
