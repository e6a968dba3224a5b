// The rules for every edit of a style's cells.
part of sheet

// Makes all of the changes to a style, or none of them.
pub fn Sheet.change_style(edit self, id: Int, changes: [Change]) {
  claim if fails { identical(self, old self) }
  claim identical(self, Sheet { ..old self, styles: @styles })
  claim @styles.size == (old @styles).size
  claim every i, before in old @styles {
    if before.id == id { keeps_locks(before, @styles[i]) } else { @styles[i] == before }
  }

  // What's entered goes in, and the style becomes just what `edited` gives.
  claim every i, before in old @styles {
    if succeeds and before.id == id {
      @styles[i].shows(changes) and @styles[i] == (old self).edited(before, changes)
    }
  }

  // A row never gets a target that it wasn't showing, unless one is entered.
  claim every i, before in old @styles {
    if before.id == id and not enters(changes, :weight) and not @styles[i].is_open(:weight) {
      (old self).plan(before).shown(:weight) == Entry.weight(@styles[i].target)
    }
  }

  // A size, flat border, hem, shrinkage or loss that isn't typed in can only change by keeping an
  // accepted answer as it closes. So behind an open one is the value from before it was opened.
  claim every i, before in old @styles {
    every measure: Measure {
      cell = Cell.measure(measure)
      if is_size_or_loss(cell)
          and not enters(changes, cell)
          and @styles[i].entry(cell) != before.entry(cell) {
        before.is_open(cell)
          and not @styles[i].is_open(cell)
          and (old self).plan(before).outcome is :made(_)
      }
    }
  }

  // It's only refused if `edited` refuses it, or if it names a loom that the mill doesn't have.
  claim fails == any before in old @styles {
    before.id == id
      and not ((old self).accepts(before, changes)
        and @has_loom((old self).edited(before, changes).loom))
  }

  at = @styles.find_where(style => style.id == id) else return
  changed = @edited(@styles[at], changes)
  if not @looms.any(loom => loom.id == changed.loom) { fail Refusal.no_such_loom }
  @styles[at] = changed
}

spec fn is_size_or_loss(cell: Cell) -> Bool {
  cell is :measure(
    :width | :length | :border | :end_hem | :side_hem | :length_shrinkage | :width_shrinkage
      | :washing_loss | :hemming_loss
  )
}

// Whether the style accepts the changes, and they don't leave it without a target.
spec fn Sheet.accepts(self, style: Style, changes: [Change]) -> Bool {
  style.accepts(changes) and not @loses_target(style, changes)
}

// Whether the changes open another cell while the open weight shows ?, and enter no weight.
spec fn Sheet.loses_target(self, style: Style, changes: [Change]) -> Bool {
  opens_other_than(changes, :weight)
    and not enters(changes, :weight)
    and style.is_open(:weight)
    and @plan(style).shown(:weight) is none
}

// What a cell holds once the changes have opened one, unless they type in it. That's what it
// showed. But it's the value from before it was opened if it showed ?, or if it's a size or a loss
// whose answer was refused or that's only being opened again.
spec fn left_in(cell: Cell, plan: Plan, changes: [Change]) -> Entry {
  is_put_back = is_size_or_loss(cell) and (plan.made() is none or changes.has(:open(cell)))
  if not is_put_back and plan.shown(cell) is some(entry) { entry } else { plan.style.entry(cell) }
}

// The style as the changes leave it. Every edit of its cells goes through here, and so does each
// way out that its card offers. Two claims are about a style that's on one of the looms, as all of
// the sheet's are.
pub fn Sheet.edited(self, style: Style, changes: [Change]) -> Style {
  claim succeeds == @accepts(style, changes)
  claim if succeeds { keeps_locks(style, result) and result.shows(changes) }

  // If no cell is opened, only what's typed in changes, and the open cell stays open until it is.
  claim if succeeds and not opens_a_cell(changes) {
    every cell: Cell {
      (enters(changes, cell) or result.entry(cell) == style.entry(cell))
        and result.is_open(cell) == (style.is_open(cell) and not enters(changes, cell))
    }
  }

  // If one is, the cell that was open may keep its answer.
  claim if succeeds and opens_a_cell(changes) and @has_loom(style.loom) {
    every cell: Cell {
      enters(changes, cell) or result.entry(cell) == left_in(cell, @plan(style), changes)
    }
  }

  // Unless a weight is entered, the target is the weight that the row showed.
  claim if succeeds and not enters(changes, :weight) and @has_loom(style.loom) {
    result.is_open(:weight) or @plan(style).shown(:weight) == result.entry(:weight)
  }

  var changed = style.changed(changes)
  cell = cell_to_settle(style, changes) else return changed
  is_closing = not changed.is_open(cell)
  if answer_to_keep(@plan(style), cell, is_closing) is some(answer) { changed.set(answer) }
  changed
}

// Opening a cell settles the one that was open, unless the same changes type in that one.
fn cell_to_settle(style: Style, changes: [Change]) -> Cell? {
  claim every cell: Cell {
    (result == cell)
      == (opens_a_cell(changes) and style.is_open(cell) and not enters(changes, cell))
  }

  if not changes.any(change => change.is_opening()) { return none }
  cell = try cell_of(style.open)
  if changes.any(change => change.is_entry_in(cell)) { none } else { cell }
}

// Returns none if the cell goes back to the value that it had before it was opened.
fn answer_to_keep(plan: Plan, cell: Cell, is_closing: Bool) -> Entry? {
  answer = plan.shown(cell)
  match cell {
    // The target behind a weight that shows ? may be one that nobody asked for.
    :weight => if answer is none and is_closing { fail Refusal.needs_weight } else { answer }

    // A setting's answer is one that the loom can be set to, even in a refused row.
    :measure(measure) if settings.has(measure) => answer

    // A size or a loss isn't the planner's to choose, so it keeps only an accepted answer, and only
    // once it closes.
    else => if plan.made() is not none and is_closing { answer } else { none }
  }
}
