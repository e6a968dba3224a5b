// The whole worksheet: its styles, the mill's looms, the allowances and the yarn in stock.
import json { Json }
import ./allowances { Allowances }
import ./cell { Cell, Entry, cell_of }
import ./loom { Loom, Name, settings }
import ./loom_names { name_key }
import ./plan { Plan }
import ./stock { Kilograms, Stock }
import ./style { Change, Refusal, Style, enters, keeps_locks, sets_lock }
import ./towel { Measure, Yarn }

pub type Sheet {
  pub readonly styles: List<Style>,
  pub readonly looms: List<Loom>,
  pub readonly mill: Allowances,
  pub readonly stock: Stock = Stock(),
  next_id: Int,
}
  claim @looms.size > 0
  // allow(slow-guard): A mill has a few kinds of loom.
  claim every style in @styles {
    any loom in @looms { loom.id == style.loom }
  }
  // allow(slow-guard): The styles are typed by hand, so there are hundreds at most.
  claim every i, style in @styles {
    style.id < @next_id and every j in 0..i { @styles[j].id != style.id }
  }
  // allow(slow-guard): A mill has a few kinds of loom.
  claim every i, loom in @looms {
    loom.id < @next_id
      and every j in 0..i { @looms[j].id != loom.id and @looms[j].name != loom.name }
  }
  // These cover every edit, even one that's added later. None changes a locked cell's value.
  claim every method { keeps_locked_values(old self, self) }
  // A Loom cell shows its loom's name, so a lock keeps that too.
  claim every method { keeps_locked_names(old self, self) }
  // A name means one loom. An older worksheet may have two that are alike, but no edit makes them
  // so.
  claim every method { keeps_names_apart(old self, self) }
  // Only unlocking takes a lock away, and only removing takes a style away.
  claim every method except [set_locked, remove_style] { keeps_every_lock(old self, self) }
  // Only a change to a style opens a cell or sets a value, so its claims cover every route.
  claim every method except [change_style] { keeps_cells(old self, self) }
  // No edit of a style, a loom or the allowances uses up any stock, or drops it.
  claim every method except [set_stock, clear_stock] { @stock == old @stock }
  // A removed style's id is never given to another.
  claim every method { @next_id >= old @next_id }

spec fn keeps_locked_values(before: Sheet, after: Sheet) -> Bool {
  every was in before.styles {
    every now in after.styles {
      now.id != was.id or every cell in was.locked { now.entry(cell) == was.entry(cell) }
    }
  }
}

spec fn keeps_locked_names(before: Sheet, after: Sheet) -> Bool {
  every style in before.styles {
    every was in before.looms {
      if style.is_locked(:loom) and was.id == style.loom {
        every now in after.looms { now.id != was.id or now.name == was.name }
      }
    }
  }
}

spec fn keeps_names_apart(before: Sheet, after: Sheet) -> Bool {
  every loom in after.looms {
    (any was in before.looms { was.id == loom.id and was.name == loom.name })
      or every other in after.looms {
        other.id == loom.id or name_key(other.name) != name_key(loom.name)
      }
  }
}

spec fn keeps_every_lock(before: Sheet, after: Sheet) -> Bool {
  every was in before.styles {
    any now in after.styles { keeps_locks(was, now) }
  }
}

spec fn keeps_cells(before: Sheet, after: Sheet) -> Bool {
  every was in before.styles {
    every now in after.styles {
      now.id != was.id
        or (now.open == was.open and now.target == was.target and now.towel == was.towel)
    }
  }
}

pub Sheet is Json

pub data NameTaken { name: Text }
pub data NameLocked { style: Text, loom: Text }

pub fn Sheet.new(take loom: Loom) -> Sheet {
  Sheet { styles: [], looms: [Loom { ..loom, id: 1 }], mill: Allowances {}, next_id: 2 }
}

// No planner adds this many styles, so a file that counts past it has been damaged.
const most_ids = 1_000_000_000_000

pub fn read_file(text: Str) -> Sheet? {
  sheet = try json.try_decode<Sheet>(text)
  if sheet.next_id <= most_ids { sheet } else { none }
}

spec fn Sheet.has_loom(self, id: Int) -> Bool {
  any loom in @looms { loom.id == id }
}

// Whether the plan solves this style against its own loom's limits, with the mill's allowances.
pub spec fn Sheet.is_plan_for(self, style: Style, plan: Plan) -> Bool {
  plan.style == style
    and plan.job.mill == @mill
    and plan.job.loom.id == style.loom
    and @looms.has(plan.job.loom)
}

pub fn Sheet.plan(self, style: Style) -> Plan {
  claim @is_plan_for(style, result)

  loom = @looms.first_where(loom => loom.id == style.loom) else panic("each style has a loom")
  Plan(style, loom, @mill)
}

pub fn Sheet.plans(self) -> List<Plan> {
  claim result.size == @styles.size and every i, plan in result { @is_plan_for(@styles[i], plan) }

  @styles.map(style => @plan(style))
}

// Every card, and every figure in By style, is worked out from the plans.
pub proof fn stock_changes_no_plan(sheet: Sheet, stock: Stock) {
  claim Sheet { ..sheet, stock }.plans() == sheet.plans()
}

// Returns the new style's id.
pub fn Sheet.add_style(edit self) -> Int {
  claim @styles.size == (old @styles).size + 1 and @styles[..@styles.size - 1] == old @styles
  claim @styles.last() is some(added) and added.id == result and added.locked.is_empty()
  claim @looms == old @looms and @mill == old @mill

  name = Name.of("Style {@styles.size + 1}") else panic("that's a short name")
  @styles.push(Style(@next_id, name, @looms[0].id))
  @next_id += 1
  @next_id - 1
}

// Puts a copy of a style below it, and returns the copy's id.
pub fn Sheet.duplicate_style(edit self, id: Int) -> Int? {
  spec before = old @styles
  claim (result is none) == before.all(style => style.id != id)
  claim if result is none { @styles == before }
  claim every i, original in before {
    if original.id == id and result is some(copy_id) {
      @styles == before[..i + 1] + [original.duplicate(copy_id)] + before[i + 1..]
    }
  }

  claim @looms == old @looms and @mill == old @mill

  at = try @styles.find_where(style => style.id == id)
  @styles.insert(at + 1, @styles[at].duplicate(@next_id))
  @next_id += 1
  @next_id - 1
}

pub fn Sheet.remove_style(edit self, id: Int) {
  claim @styles == (old @styles).filter(style => style.id != id)
  claim @looms == old @looms and @mill == old @mill

  at = @styles.find_where(style => style.id == id) else return
  _ = @styles.remove(at)
}

// Makes all of the changes to a style, or none of them.
pub fn Sheet.change_style(edit self, id: Int, changes: [Change]) {
  claim if fails { identical(self, old self) }
  claim identical(self, Sheet { ..old self, styles: @styles })
  claim @styles.size == (old @styles).size
  claim every i, before in old @styles {
    if before.id == id { keeps_locks(before, @styles[i]) } else { @styles[i] == before }
  }

  // What's entered goes in, and the style becomes just what its preview was.
  claim every i, before in old @styles {
    if succeeds and before.id == id {
      @styles[i].shows(changes) and @styles[i] == (old self).preview(before, changes)
    }
  }

  // A row never gets a target that it wasn't showing, unless one is entered.
  claim every i, before in old @styles {
    if before.id == id and not enters(changes, :weight) and not @styles[i].is_open(:weight) {
      (old self).plan(before).shown(:weight) == Entry.weight(@styles[i].target)
    }
  }

  // A size, flat border, hem, shrinkage or loss that isn't typed in can only change by keeping an
  // accepted answer as it closes. So behind an open one is the value from before it was opened.
  claim every i, before in old @styles {
    every measure: Measure {
      cell = Cell.measure(measure)
      if is_size_or_loss(cell)
          and not enters(changes, cell)
          and @styles[i].entry(cell) != before.entry(cell) {
        before.is_open(cell)
          and not @styles[i].is_open(cell)
          and (old self).plan(before).outcome is :made(_)
      }
    }
  }

  // It's only refused if its preview is, or if it names a loom that the mill doesn't have.
  claim fails == any before in old @styles {
    before.id == id
      and not ((old self).accepts(before, changes)
        and @has_loom((old self).preview(before, changes).loom))
  }

  at = @styles.find_where(style => style.id == id) else return
  changed = @preview(@styles[at], changes)
  if not @looms.any(loom => loom.id == changed.loom) { fail Refusal.no_such_loom }
  @styles[at] = changed
}

spec fn is_size_or_loss(cell: Cell) -> Bool {
  cell is :measure(
    :width | :length | :border | :end_hem | :side_hem | :length_shrinkage | :width_shrinkage
      | :washing_loss | :hemming_loss
  )
}

// Whether the style accepts the changes, and they don't leave it without a target. They would if
// they opened another cell while the open weight shows ?, and entered no weight.
spec fn Sheet.accepts(self, style: Style, changes: [Change]) -> Bool {
  style.accepts(changes)
    and (enters(changes, :weight)
      or not changes.any(change => change is :open(cell) and cell != :weight)
      or not style.is_open(:weight)
      or @plan(style).shown(:weight) is not none)
}

// What a style would be after the changes.
pub fn Sheet.preview(self, style: Style, changes: [Change]) -> Style {
  claim succeeds == @accepts(style, changes)
  claim if succeeds { keeps_locks(style, result) and result.shows(changes) }

  // In a style that's on one of the looms, as all of the sheet's are, every cell that isn't typed
  // in keeps its value. For one that stops being open, that's the answer that it showed, unless
  // it's a size or a loss in a refused row.
  claim every cell: Cell {
    is_put_back =
      is_size_or_loss(cell) and (@plan(style).made() is none or changes.has(:open(cell)))
    if succeeds and @has_loom(style.loom) and not enters(changes, cell) {
      result.entry(cell)
        == if changes.any(change => change is :open(_)) and not is_put_back {
          @plan(style).shown(cell) else style.entry(cell)
        } else {
          style.entry(cell)
        }
    }
  }

  claim if succeeds and not changes.any(change => change is :open(_)) {
    every cell: Cell {
      result.is_open(cell) == (style.is_open(cell) and not enters(changes, cell))
    }
  }

  // Unless a weight is entered, the target is the weight that the row showed.
  claim if succeeds and @has_loom(style.loom) and not enters(changes, :weight) {
    result.is_open(:weight) or @plan(style).shown(:weight) == result.entry(:weight)
  }

  var settled = copy style

  // When another cell is opened, the one that was open may keep the number that it showed.
  if changes.any(change => change is :open(_)) and cell_of(style.open) is some(cell) {
    plan = @plan(style)
    if keeps_answer(plan, changes) and plan.shown(cell) is some(entry) { settled.enter(entry) }
  }

  changed = settled.changed(changes)

  // A weight that's still open showed ?. The target behind it may be one that nobody asked for.
  if settled.is_open(:weight)
      and changes.any(change => change is :open(cell) and cell != :weight)
      and not changes.any(change => change is :enter(:weight(_))) {
    fail Refusal.needs_weight
  }

  changed
}

// A setting's answer is one that the loom can be set to, even in a refused row. A size or a loss
// isn't the planner's to choose, so it keeps only an accepted answer, and only once it closes.
fn keeps_answer(plan: Plan, changes: [Change]) -> Bool {
  :measure(measure) = plan.style.open else return true
  settings.has(measure) or (plan.made() is not none and not changes.has(:open(:measure(measure))))
}

pub fn Sheet.set_locked(edit self, id: Int, cell: Cell, is_locked: Bool) {
  claim @styles.size == (old @styles).size and @looms == old @looms and @mill == old @mill
  claim every i, before in old @styles {
    if before.id == id {
      sets_lock(before, @styles[i], cell, is_locked)
    } else {
      @styles[i] == before
    }
  }

  at = @styles.find_where(style => style.id == id) else return
  @styles[at].set_locked(cell, is_locked)
}

pub fn Sheet.set_allowances(edit self, mill: Allowances) {
  claim @mill == mill and @styles == old @styles and @looms == old @looms

  @mill = mill
}

pub fn Sheet.set_stock(edit self, yarn: Yarn, kilograms: Kilograms) {
  claim every it: Yarn {
    @stock.of(it) == if it == yarn { kilograms } else { (old @stock).of(it) }
  }

  claim identical(self, Sheet { ..old self, stock: @stock })

  @stock.set(yarn, kilograms)
}

pub fn Sheet.clear_stock(edit self) {
  claim every yarn: Yarn { @stock.of(yarn) == 0 }
  claim identical(self, Sheet { ..old self, stock: @stock })

  @stock = Stock()
}

// The new loom starts with the last one's limits.
pub fn Sheet.add_loom(edit self) {
  claim @looms.size == (old @looms).size + 1 and @looms[..@looms.size - 1] == old @looms
  claim @styles == old @styles and @mill == old @mill

  var number = @looms.size + 1
  while @looms.any(loom => name_key(loom.name) == name_key("Loom {number}")) { number += 1 }
  name = Name.of("Loom {number}") else panic("that's a short name")
  @looms.push(Loom { ..@looms[@looms.size - 1], id: @next_id, name })
  @next_id += 1
}

// A style's loom is chosen by name, so no two may share one, and a locked cell's can't change.
pub fn Sheet.change_loom(edit self, changed: Loom) {
  spec is_renamed = any loom in old @looms { loom.id == changed.id and loom.name != changed.name }
  spec is_taken = any loom in old @looms {
    name_key(loom.name) == name_key(changed.name) and loom.id != changed.id
  }

  spec is_locked = any style in old @styles { style.loom == changed.id and style.is_locked(:loom) }
  claim fails == (is_renamed and (is_taken or is_locked))

  // The limits that are entered are the ones that are kept, and only for that loom.
  claim @looms.size == (old @looms).size and every i, before in old @looms {
    @looms[i] == if succeeds and before.id == changed.id { changed } else { before }
  }

  claim @styles == old @styles and @mill == old @mill

  at = @looms.find_where(loom => loom.id == changed.id) else return
  if @looms[at].name != changed.name {
    if @looms.any(loom => name_key(loom.name) == name_key(changed.name) and loom.id != changed.id) {
      fail NameTaken { name: changed.name }
    }

    if @styles.first_where(it => it.loom == changed.id and it.is_locked(:loom)) is some(style) {
      fail NameLocked { style: style.name, loom: @looms[at].name }
    }
  }

  @looms[at] = changed
}

// A loom stays while any style is on it, since moving the style could change a locked cell.
pub fn Sheet.can_remove_loom(self, id: Int) -> Bool {
  @looms.size > 1 and @styles.all(style => style.loom != id)
}

pub fn Sheet.remove_loom(edit self, id: Int) {
  claim @styles == old @styles and @mill == old @mill
  claim @looms
    == if (old self).can_remove_loom(id) {
      (old @looms).filter(loom => loom.id != id)
    } else {
      old @looms
    }

  if not @can_remove_loom(id) { return }
  at = @looms.find_where(loom => loom.id == id) else return
  _ = @looms.remove(at)
}
