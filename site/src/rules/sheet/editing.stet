// The rules for every edit of a style's cells.
part of sheet

// Makes all of the changes to a style, or none of them.
pub fn Sheet.change_style(edit self, id: Int, changes: [Change]) {
  claim if fails { identical(self, old self) }
  claim identical(self, Sheet { ..old self, styles: @styles })
  claim @styles.size == (old @styles).size
  claim every i, before in old @styles {
    if before.id == id { keeps_locks(before, @styles[i]) } else { @styles[i] == before }
  }

  // What's entered goes in, and the style becomes just what its preview was.
  claim every i, before in old @styles {
    if succeeds and before.id == id {
      @styles[i].shows(changes) and @styles[i] == (old self).preview(before, changes)
    }
  }

  // A row never gets a target that it wasn't showing, unless one is entered.
  claim every i, before in old @styles {
    if before.id == id and not enters(changes, :weight) and not @styles[i].is_open(:weight) {
      (old self).plan(before).shown(:weight) == Entry.weight(@styles[i].target)
    }
  }

  // A size, flat border, hem, shrinkage or loss that isn't typed in can only change by keeping an
  // accepted answer as it closes. So behind an open one is the value from before it was opened.
  claim every i, before in old @styles {
    every measure: Measure {
      cell = Cell.measure(measure)
      if is_size_or_loss(cell)
          and not enters(changes, cell)
          and @styles[i].entry(cell) != before.entry(cell) {
        before.is_open(cell)
          and not @styles[i].is_open(cell)
          and (old self).plan(before).outcome is :made(_)
      }
    }
  }

  // It's only refused if its preview is, or if it names a loom that the mill doesn't have.
  claim fails == any before in old @styles {
    before.id == id
      and not ((old self).accepts(before, changes)
        and @has_loom((old self).preview(before, changes).loom))
  }

  at = @styles.find_where(style => style.id == id) else return
  changed = @preview(@styles[at], changes)
  if not @looms.any(loom => loom.id == changed.loom) { fail Refusal.no_such_loom }
  @styles[at] = changed
}

spec fn is_size_or_loss(cell: Cell) -> Bool {
  cell is :measure(
    :width | :length | :border | :end_hem | :side_hem | :length_shrinkage | :width_shrinkage
      | :washing_loss | :hemming_loss
  )
}

// Whether the style accepts the changes, and they don't leave it without a target. They would if
// they opened another cell while the open weight shows ?, and entered no weight.
spec fn Sheet.accepts(self, style: Style, changes: [Change]) -> Bool {
  style.accepts(changes)
    and (enters(changes, :weight)
      or not changes.any(change => change is :open(cell) and cell != :weight)
      or not style.is_open(:weight)
      or @plan(style).shown(:weight) is not none)
}

// What a style would be after the changes.
pub fn Sheet.preview(self, style: Style, changes: [Change]) -> Style {
  claim succeeds == @accepts(style, changes)
  claim if succeeds { keeps_locks(style, result) and result.shows(changes) }

  // In a style that's on one of the looms, as all of the sheet's are, every cell that isn't typed
  // in keeps its value. For one that stops being open, that's the answer that it showed, unless
  // it's a size or a loss in a refused row.
  claim every cell: Cell {
    is_put_back =
      is_size_or_loss(cell) and (@plan(style).made() is none or changes.has(:open(cell)))
    if succeeds and @has_loom(style.loom) and not enters(changes, cell) {
      result.entry(cell)
        == if changes.any(change => change is :open(_)) and not is_put_back {
          @plan(style).shown(cell) else style.entry(cell)
        } else {
          style.entry(cell)
        }
    }
  }

  claim if succeeds and not changes.any(change => change is :open(_)) {
    every cell: Cell {
      result.is_open(cell) == (style.is_open(cell) and not enters(changes, cell))
    }
  }

  // Unless a weight is entered, the target is the weight that the row showed.
  claim if succeeds and @has_loom(style.loom) and not enters(changes, :weight) {
    result.is_open(:weight) or @plan(style).shown(:weight) == result.entry(:weight)
  }

  var settled = copy style

  // When another cell is opened, the one that was open may keep the number that it showed.
  if changes.any(change => change is :open(_)) and cell_of(style.open) is some(cell) {
    plan = @plan(style)
    if keeps_answer(plan, changes) and plan.shown(cell) is some(entry) { settled.enter(entry) }
  }

  changed = settled.changed(changes)

  // A weight that's still open showed ?. The target behind it may be one that nobody asked for.
  if settled.is_open(:weight)
      and changes.any(change => change is :open(cell) and cell != :weight)
      and not changes.any(change => change is :enter(:weight(_))) {
    fail Refusal.needs_weight
  }

  changed
}

// A setting's answer is one that the loom can be set to, even in a refused row. A size or a loss
// isn't the planner's to choose, so it keeps only an accepted answer, and only once it closes.
fn keeps_answer(plan: Plan, changes: [Change]) -> Bool {
  :measure(measure) = plan.style.open else return true
  settings.has(measure) or (plan.made() is not none and not changes.has(:open(:measure(measure))))
}
