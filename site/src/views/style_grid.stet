// The grid of styles.
import icons { Icon }
import extra/data_table { Column }
import extra/data_table/grid
import widgets/shortcuts
import ../rules/cell { Cell, cell_in_row }
import ../rules/plan { Plan }
import ../words/cell_text
import ../words/hints
import ../words/style_row { StyleRow, cell_for, warp_mark }
import ../worksheet
import ./loom_editor { LoomEditor }
import ./shared_warps { WarpMark }
import ./style_columns { first_on_paper, second_on_paper }
import ./style_cursor
import ./style_toolbar { StyleToolbar, toggle_locks }

pub view StyleGrid() {
  live is_split_on_paper = style_cursor.column_set == :everything and not worksheet.plans.is_empty()

  <section
    class="styles"
    class.split-on-paper={@is_split_on_paper}
    class.false-news={style_cursor.has_false_news}
    aria-label="Styles"
    on.keydown={lock_on_f4(event)}
    on.paste={style_cursor.paste_empty_cell(event)}
  >
    <StyleToolbar/>
    <grid.Grid
      table={style_cursor.table}
      cursor={style_cursor.cursor}
      label="Styles"
      empty="There are no styles yet. Press Add style to begin."
      class="sheet pin-first"
      cell={StyleCell}
      editor={StyleEditor}
    />
    if @is_split_on_paper {
      <PrintedTable label="Construction" columns={first_on_paper}/>
      <PrintedTable label="Borders and losses" columns={second_on_paper}/>
    }
    <Hint/>
  </section>
}

// A cell can't be locked from under what's being typed in it.
fn lock_on_f4(event: KeyEvent) {
  if shortcuts.keys_of(event) != "f4" or style_cursor.cursor.editing is not none { return }
  event.prevent_default()
  toggle_locks()
}

view PrintedTable(label: Str, columns: [Column]) {
  live table =
    data_table.table(style_cursor.table.records, row => "{row.id}", columns, is_paged: false)

  <data_table.Table
    table={@table}
    label={label}
    class="sheet printed"
    cards={false}
    cell={StyleCell}
  />
}

view Hint() {
  <div class="under-grid">
    <p class="hint">
      if style_cursor.plan is some(plan) and style_cursor.cell is some(cell) {
        <strong>"{cell_text.label(cell)}. "</strong>{hints.hint(plan, cell)}
      }
    </p>
    <ul class="legend" aria-label="Key">
      <li><span class="swatch solved"></span>"Open, and solved"</li>
      <li><span class="swatch refused"></span>"Refused"</li>
      <li><Icon name={icons.lock}/>"Locked"</li>
    </ul>
  </div>
}

view StyleCell(row: StyleRow, field: Text) {
  plan = worksheet.plans.first_where(it => it.style.id == row.id) else return
  text = style_cursor.table.cell_text(row, field)
  cell = cell_for(field)
  is_open = cell is some(it) and plan.style.is_open(it)

  <span
    class="cell field-{field}"
    class.open={is_open}
    class.at-fault={cell is some(it) and is_at_fault(plan, it)}
    class.refused={plan.made() is none}
  >
    if row.locked.has(field) {
      <Icon name={icons.lock}/><span class="sr-only">"Locked: "</span>
    }
    if is_open { <span class="sr-only">"Solved: "</span> }
    if field == "warp" and warp_mark(plan, worksheet.warps) is some(index) {
      <WarpMark index={index}/>
    } else {
      {text}
    }
  </span>
}

view StyleEditor(editing: grid.Editing<StyleRow>) {
  if editing.column.field == "loom" {
    <LoomEditor current={editing.record.loom} first_text={editing.text}/>
  } else {
    <grid.Editor cursor={style_cursor.cursor} editing={editing}/>
  }
}

fn is_at_fault(plan: Plan, cell: Cell) -> Bool {
  plan.outcome is :blocked(:outside(named)) and cell_in_row(named) == cell
}
