// One row of the worksheet. Only this file can change a style, so its locks hold everywhere.
import json { Json }
import ./cell { Cell, Entry, Quantity, cell_of, entry_in }
import ./loom { Name }
import ./solver { Open }
import ./towel { Towel, bath_towel }
import ./weight { Weight }

must not panic

// The open cell's value here is just the last that it had. The solver ignores it.
pub type Style {
  pub readonly id: Int,
  pub readonly name: Name,
  pub readonly target: Weight,
  pub readonly quantity: Quantity,
  pub readonly loom: Int,
  pub readonly towel: Towel,
  pub readonly open: Open,
  pub readonly locked: List<Cell> = [],
}
  // The solver is never let loose on a locked cell.
  claim every cell in @locked { cell_of(@open) != cell }
  // No edit, even one that's added later, changes a locked cell or takes its lock away.
  claim every method except [set_locked] { keeps_locks(old self, self) }

pub Style is Json

pub type Change = enter(Entry) | open(Cell)

pub type Refusal =
  | locked(Cell)
  | cannot_open(Cell)
  | two_open
  | needs_weight
  | no_such_loom
  | no_loom_called(Text)

// Whether any of the changes enters a value in this cell.
pub spec fn enters(changes: [Change], cell: Cell) -> Bool {
  any change in changes { change is :enter(entry) and entry.cell() == cell }
}

pub spec fn opens_a_cell(changes: [Change]) -> Bool {
  any change in changes { change is :open(_) }
}

pub spec fn opens_other_than(changes: [Change], cell: Cell) -> Bool {
  any change in changes { change is :open(opened) and opened != cell }
}

// The code has these two, so that a slip in one can't change the claims as well.
pub fn Change.is_opening(self) -> Bool { self is :open(_) }

pub fn Change.is_entry_in(self, cell: Cell) -> Bool {
  self is :enter(entry) and entry.cell() == cell
}

pub fn Style.new(id: Int, take name: Name, loom: Int) -> Style {
  target = Weight { steps: 500, unit: :gsm }
  Style { id, name, target, quantity: 1000, loom, towel: bath_towel, open: :measure(:loop_height) }
}

pub fn Style.duplicate(self, id: Int) -> Style {
  claim result == Style { ..self, id, name: result.name }

  Style { ..self, id, name: Name.of("{@name} copy") else @name }
}

pub fn Style.entry(self, cell: Cell) -> Entry {
  match cell {
    :name => :name(@name)
    :weight => :weight(@target)
    :quantity => :quantity(@quantity)
    :loom => :loom(@loom)
    :measure(measure) => entry_in(@towel, :measure(measure))
    :dobby(dobby) => entry_in(@towel, :dobby(dobby))
  }
}

pub fn Style.is_open(self, cell: Cell) -> Bool { cell_of(@open) == cell }
pub fn Style.is_locked(self, cell: Cell) -> Bool { @locked.has(cell) }

// Whether every cell that was locked still is, and still has the same value.
pub spec fn keeps_locks(before: Style, after: Style) -> Bool {
  after.id == before.id
    and after.locked == before.locked
    and every cell in before.locked { after.entry(cell) == before.entry(cell) }
}

// Entering a value in the open cell closes it.
pub fn Style.enter(edit self, entry: Entry) {
  claim fails == (old self).is_locked(entry.cell())
  claim if fails { identical(self, old self) } else { @entry(entry.cell()) == entry }
  claim every cell: Cell {
    cell == entry.cell() or @entry(cell) == (old self).entry(cell)
  }

  claim @open == if succeeds and (old self).is_open(entry.cell()) { :nothing } else { old @open }

  @set(entry)
  if @is_open(entry.cell()) { @open = :nothing }
}

// Gives a cell a value, and leaves it open if it was.
pub fn Style.set(edit self, entry: Entry) {
  claim fails == (old self).is_locked(entry.cell())
  claim if fails { identical(self, old self) } else { @entry(entry.cell()) == entry }
  claim every cell: Cell {
    cell == entry.cell() or @entry(cell) == (old self).entry(cell)
  }

  claim @open == old @open

  if @is_locked(entry.cell()) { fail Refusal.locked(entry.cell()) }
  match entry {
    :name(name) => @name = name
    :weight(weight) => @target = weight
    :quantity(quantity) => @quantity = quantity
    :loom(id) => @loom = id
    :yarn(:pile, yarn) => @towel.pile = yarn
    :yarn(:ground, yarn) => @towel.ground = yarn
    :yarn(:weft, yarn) => @towel.weft = yarn
    :number(number) => @towel = @towel.having(number.measure, number.steps)
    :border_weft(yarn) => @towel.border_weft = yarn
    :border_picks(picks) => @towel.border_picks = picks
  }
}

pub fn Style.leave_open(edit self, cell: Cell) {
  claim succeeds == (not (old self).is_locked(cell) and cell.as_open() is not none)
  claim if succeeds { @is_open(cell) }
  claim identical(self, Style { ..old self, open: @open })

  if @is_locked(cell) { fail Refusal.locked(cell) }
  @open = cell.as_open() else fail Refusal.cannot_open(cell)
}

// Whether this one lock was set, and nothing else changed. The open cell has no value of its own to
// keep, so it stays unlocked.
pub spec fn sets_lock(before: Style, after: Style, cell: Cell, is_locked: Bool) -> Bool {
  after.locked.has(cell) == (is_locked and not after.is_open(cell))
    and (every other: Cell {
      other == cell or after.locked.has(other) == before.locked.has(other)
    })
    and after.id == before.id
    and after.open == before.open
    and every other: Cell { after.entry(other) == before.entry(other) }
}

pub fn Style.set_locked(edit self, cell: Cell, is_locked: Bool) {
  claim sets_lock(old self, self, cell, is_locked)
  claim identical(self, Style { ..old self, locked: @locked })

  var locked = @locked.filter(other => other != cell)
  if is_locked and not @is_open(cell) { locked.push(cell) }
  @locked = locked
}

// Whether the changes leave the locked cells alone, and open at most one cell that can be solved
// for.
pub spec fn Style.accepts(self, changes: [Change]) -> Bool {
  changes.count(change => change is :open(_)) <= 1 and every change in changes {
    match change {
      :enter(entry) => not @locked.has(entry.cell())
      :open(cell) => not @locked.has(cell) and cell.as_open() is not none
    }
  }
}

// Whether each change took effect, unless a later one entered something in the same cell.
pub spec fn Style.shows(self, changes: [Change]) -> Bool {
  every i, change in changes {
    match change {
      :enter(entry) => enters(changes[i + 1..], entry.cell()) or @entry(entry.cell()) == entry
      :open(cell) => enters(changes[i + 1..], cell) or @is_open(cell)
    }
  }
}

// Returns the style after all the changes, or fails if any one is refused.
pub fn Style.changed(self, changes: [Change]) -> Style {
  claim succeeds == @accepts(changes)
  claim if succeeds { keeps_locks(self, result) and result.shows(changes) }

  // Nothing else changes.
  claim if succeeds {
    every cell: Cell { enters(changes, cell) or result.entry(cell) == @entry(cell) }
  }

  // If no cell is opened, the open one stays open until it's typed in.
  claim if succeeds and not opens_a_cell(changes) {
    every cell: Cell {
      result.is_open(cell) == (@is_open(cell) and not enters(changes, cell))
    }
  }

  // If one is opened, no other is left open.
  claim if succeeds and opens_a_cell(changes) {
    every cell: Cell { not result.is_open(cell) or changes.has(:open(cell)) }
  }

  if changes.count(change => change.is_opening()) > 1 { fail Refusal.two_open }
  var style = self
  for change in changes {
    match change {
      :enter(entry) => style.enter(entry)
      :open(cell) => style.leave_open(cell)
    }
  }

  style
}
