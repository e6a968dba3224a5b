// The buttons above the grid of styles, which run a command on what's selected.
import icons { Icon }
import ./style_columns { ColumnSet }
import ./style_commands
import ./style_cursor

pub view StyleToolbar() {
  live has_no_row = style_cursor.plan is none

  <div class="toolbar">
    <button class="primary" on.click={add_style()}>
      <Icon name={icons.plus}/>"Add style"
    </button>
    <button class="ghost" disabled={@has_no_row} on.click={duplicate_style()}>
      <Icon name={icons.copy_plus}/>"Duplicate"
    </button>
    <button class="ghost" disabled={@has_no_row} on.click={remove_styles()}>
      <Icon name={icons.trash}/>"Remove"
    </button>
    <span class="divider"></span>
    <button class="ghost" disabled={not style_cursor.can_open} on.click={leave_open()}>
      <Icon name={icons.crosshair}/>"Solve for this cell"
    </button>
    <button
      class="ghost"
      aria-keyshortcuts="F4"
      disabled={not style_cursor.can_lock}
      on.click={toggle_locks()}
    >
      if style_cursor.is_all_locked {
        <Icon name={icons.lock_open}/>"Unlock"
      } else {
        <Icon name={icons.lock}/>"Lock"
      }
    </button>
    <div class="segmented end" role="group" aria-label="Columns">
      for set in ColumnSet.all {
        <button
          aria-pressed={set == style_cursor.column_set}
          on.click={style_cursor.show_columns(set)}
        >
          {set.label}
        </button>
      }
    </div>
  </div>
}

fn add_style() { style_cursor.go_to_style(style_commands.add()) }

fn duplicate_style() {
  original = style_cursor.plan?.style.id else return
  if style_commands.duplicate(original) is some(id) { style_cursor.go_to_style(id) }
}

fn remove_styles() {
  style_commands.remove(style_cursor.selected)

  // What was selected has gone, and the selection mustn't slide onto the rows below.
  style_cursor.drop_selection()
}

fn leave_open() {
  (id, cell) = (style_cursor.plan?.style.id else return, style_cursor.cell else return)
  style_commands.change(id, [:open(cell)])
  style_cursor.focus()
}

// Locks all of the selected cells, or unlocks them if they're all locked already.
pub fn toggle_locks() {
  style_commands.set_locked(style_cursor.lockable, not style_cursor.is_all_locked)
  style_cursor.focus()
}
