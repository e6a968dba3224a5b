// The grid's state: its rows, its columns and where the cursor is.
import extra/data_table
import extra/data_table/cells
import extra/data_table/grid
import widgets/toasts
import ../rules/cell { Cell }
import ../rules/style { Style }
import ../words/cell_text
import ../words/style_row { cell_for, row_for }
import ../worksheet
import ./style_columns { ColumnSet, columns_for }
import ./style_commands

pub var column_set = ColumnSet.construction

var was_turned_down = false

// The grid says "Changed 1 cell" of any edit that it passes on, even one that's then turned down.
pub live has_false_news = @was_turned_down and @cursor.news.starts_with("Changed")

live rows = worksheet.plans.map(plan => row_for(plan, worksheet.warps))
live shown_columns = columns_for(@column_set)

pub live table = data_table.table(@rows, row => "{row.id}", @shown_columns, is_paged: false)

pub live cursor = grid.cursor(
  @table,
  can_edit: (row, field) => cell_for(field) is not none and not row.locked.has(field),
  on.edit: @was_turned_down = not style_commands.enter(value),
  on.open: explain_lock(),
)

// The plan for the row that the cursor is in.
pub live plan = if @cursor.cell is some(at) { worksheet.plans.get(at.line) } else { none }

// The styles in the rows that are selected.
pub live selected = if @cursor.block is some(block) {
  worksheet.sheet.styles[block.top..=block.bottom].map(style => style.id)
} else {
  []
}

// The cell that the cursor is in, unless that's one that is worked out.
pub live cell = if @cursor.cell is some(at) { cell_in(at.column) } else { none }

// Every selected cell that can have a lock, with its style.
pub live lockable = if @cursor.block is some(block) { lockable_in(block) } else { [] }

pub live can_lock = not @lockable.is_empty()
pub live is_all_locked = @can_lock and @lockable.all(((style, cell)) => style.is_locked(cell))

pub live can_open = @plan is some(current)
  and @cell is some(it)
  and it.as_open() is not none
  and not current.style.is_open(it)
  and not current.style.is_locked(it)

fn cell_in(column: Int) -> Cell? { cell_for((try @table.visible_columns.get(column)).field) }

fn lockable_in(block: cells.Block) -> List<(Style, Cell)> {
  var found = List<(Style, Cell)>()
  for style in worksheet.sheet.styles[block.top..=block.bottom] {
    for column in block.left..=block.right {
      if cell_in(column) is some(it) and not style.is_open(it) { found.push((style, it)) }
    }
  }

  found
}

pub fn show_columns(set: ColumnSet) { @column_set = set }

// Some spreadsheets copy one empty cell as no text at all, which the grid ignores. On a border's
// cells it means "same".
pub fn paste_empty_cell(event: TextEvent) {
  if not event.text.is_empty() or not event.files.is_empty() or event.in_text_field { return }
  block = @cursor.block else return
  for column in block.left..=block.right {
    if cell_in(column) is not some(:dobby(_)) { return }
  }

  @cursor.paste(TextEvent { ..event, text: "\n" })
}

pub fn go_to_style(id: Int) {
  line = worksheet.sheet.styles.find_where(style => style.id == id) else return
  @cursor.go_to(cells.Cell { line, column: 0 })
  focus()
}

pub fn focus() { Window.focus(@cursor.id) }

// Leaves only the cursor's own cell selected.
pub fn drop_selection() {
  if @cursor.cell is some(at) { @cursor.go_to(at) }
}

fn explain_lock() {
  if @plan is some(current) and @cell is some(it) and current.style.is_locked(it) {
    toasts.show("{cell_text.label(it)} is locked. Unlock it to change it.")
  }
}
