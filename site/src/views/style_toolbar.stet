// The buttons above the grid of styles.
import icons { Icon }
import ./style_columns { ColumnSet }
import ./style_cursor

pub view StyleToolbar() {
  live has_no_row = style_cursor.plan is none

  <div class="toolbar">
    <button class="primary" on.click={style_cursor.add_style()}>
      <Icon name={icons.plus}/>"Add style"
    </button>
    <button class="ghost" disabled={@has_no_row} on.click={style_cursor.duplicate_style()}>
      <Icon name={icons.copy_plus}/>"Duplicate"
    </button>
    <button class="ghost" disabled={@has_no_row} on.click={style_cursor.remove_styles()}>
      <Icon name={icons.trash}/>"Remove"
    </button>
    <span class="divider"></span>
    <button class="ghost" disabled={not style_cursor.can_open} on.click={style_cursor.leave_open()}>
      <Icon name={icons.crosshair}/>"Solve for this cell"
    </button>
    <button
      class="ghost"
      aria-keyshortcuts="F4"
      disabled={not style_cursor.can_lock}
      on.click={style_cursor.toggle_locks()}
    >
      if style_cursor.is_all_locked {
        <Icon name={icons.lock_open}/>"Unlock"
      } else {
        <Icon name={icons.lock}/>"Lock"
      }
    </button>
    <div class="segmented end" role="group" aria-label="Columns">
      for set in ColumnSet.all {
        <button
          aria-pressed={set == style_cursor.column_set}
          on.click={style_cursor.show_columns(set)}
        >
          {set.label}
        </button>
      }
    </div>
  </div>
}
