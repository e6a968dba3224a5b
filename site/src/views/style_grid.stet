// The grid of styles.
import icons { Icon }
import extra/data_table/grid
import ../words/style_row { StyleRow, cell_for }
import ../worksheet
import ./style_cursor
import ./style_toolbar { StyleToolbar }

pub view StyleGrid() {
  <section class="styles" aria-label="Styles">
    <StyleToolbar/>
    <grid.Grid
      table={style_cursor.table}
      cursor={style_cursor.cursor}
      label="Styles"
      empty="There are no styles yet. Press Add style to begin."
      class="sheet pin-first"
      cell={StyleCell}
    />
  </section>
}

view StyleCell(row: StyleRow, field: Text) {
  plan = worksheet.plans.first_where(it => it.style.id == row.id) else return
  text = style_cursor.table.cell_text(row, field)
  cell = cell_for(field)
  is_open = cell is some(it) and plan.style.is_open(it)

  <span
    class="cell field-{field}"
    class.open={is_open}
    class.worked-out={cell is none}
    class.refused={plan.made() is none}
  >
    if row.locked.has(field) {
      <Icon name={icons.lock}/><span class="sr-only">"Locked: "</span>
    }
    if is_open { <span class="sr-only">"Solved: "</span> }
    if is_open and text.is_empty() { "?" } else { {text} }
  </span>
}
