// The whole worksheet: its styles, the mill's looms, the allowances and the yarn in stock. This
// file has the claims that every edit keeps, and its parts have the edits.
import json { Json }
import ./allowances { Allowances }
import ./cell { Cell, Entry, cell_of }
import ./loom { Loom, Name, settings }
import ./loom_names { name_key }
import ./plan { Plan }
import ./stock { Kilograms, Stock }
import ./style {
  Change, Refusal, Style, enters, keeps_locks, opens_a_cell, opens_other_than, sets_lock,
}
import ./towel { Measure, Yarn }

part sheet/styles, sheet/editing, sheet/looms, sheet/stock, sheet/file

pub type Sheet {
  pub readonly styles: List<Style>,
  pub readonly looms: List<Loom>,
  pub readonly mill: Allowances,
  pub readonly stock: Stock = Stock(),
  next_id: Int,
}
  claim @looms.size > 0
  // allow(slow-guard): A mill has a few kinds of loom.
  claim every style in @styles {
    any loom in @looms { loom.id == style.loom }
  }
  // allow(slow-guard): The styles are typed by hand, so there are hundreds at most.
  claim every i, style in @styles {
    style.id < @next_id and every j in 0..i { @styles[j].id != style.id }
  }
  // allow(slow-guard): A mill has a few kinds of loom.
  claim every i, loom in @looms {
    loom.id < @next_id
      and every j in 0..i { @looms[j].id != loom.id and @looms[j].name != loom.name }
  }
  // These cover every edit, even one that's added later. None changes a locked cell's value.
  claim every method { keeps_locked_values(old self, self) }
  // A Loom cell shows its loom's name, so a lock keeps that too.
  claim every method { keeps_locked_names(old self, self) }
  // A name means one loom. An older worksheet may have two that are alike, but no edit makes them
  // so.
  claim every method { keeps_names_apart(old self, self) }
  // Only unlocking takes a lock away, and only removing takes a style away.
  claim every method except [set_locked, remove_style] { keeps_every_lock(old self, self) }
  // Only a change to a style opens a cell or sets a value, so its claims cover every route.
  claim every method except [change_style] { keeps_cells(old self, self) }
  // No edit of a style, a loom or the allowances uses up any stock, or drops it.
  claim every method except [set_stock, clear_stock] { @stock == old @stock }
  // A removed style's id is never given to another.
  claim every method { @next_id >= old @next_id }

spec fn keeps_locked_values(before: Sheet, after: Sheet) -> Bool {
  every was in before.styles {
    every now in after.styles {
      now.id != was.id or every cell in was.locked { now.entry(cell) == was.entry(cell) }
    }
  }
}

spec fn keeps_locked_names(before: Sheet, after: Sheet) -> Bool {
  every style in before.styles {
    every was in before.looms {
      if style.is_locked(:loom) and was.id == style.loom {
        every now in after.looms { now.id != was.id or now.name == was.name }
      }
    }
  }
}

spec fn keeps_names_apart(before: Sheet, after: Sheet) -> Bool {
  every loom in after.looms {
    (any was in before.looms { was.id == loom.id and was.name == loom.name })
      or every other in after.looms {
        other.id == loom.id or name_key(other.name) != name_key(loom.name)
      }
  }
}

spec fn keeps_every_lock(before: Sheet, after: Sheet) -> Bool {
  every was in before.styles {
    any now in after.styles { keeps_locks(was, now) }
  }
}

spec fn keeps_cells(before: Sheet, after: Sheet) -> Bool {
  every was in before.styles {
    every now in after.styles {
      now.id != was.id
        or (now.open == was.open and now.target == was.target and now.towel == was.towel)
    }
  }
}

pub Sheet is Json

pub fn Sheet.new(take loom: Loom) -> Sheet {
  Sheet { styles: [], looms: [Loom { ..loom, id: 1 }], mill: Allowances {}, next_id: 2 }
}

spec fn Sheet.has_loom(self, id: Int) -> Bool {
  any loom in @looms { loom.id == id }
}

// Whether the plan solves this style against its own loom's limits, with the mill's allowances.
pub spec fn Sheet.is_plan_for(self, style: Style, plan: Plan) -> Bool {
  plan.style == style
    and plan.job.mill == @mill
    and plan.job.loom.id == style.loom
    and @looms.has(plan.job.loom)
}

pub fn Sheet.plan(self, style: Style) -> Plan {
  claim @is_plan_for(style, result)

  loom = @looms.first_where(loom => loom.id == style.loom) else panic("each style has a loom")
  Plan(style, loom, @mill)
}

pub fn Sheet.plans(self) -> List<Plan> {
  claim result.size == @styles.size and every i, plan in result { @is_plan_for(@styles[i], plan) }

  @styles.map(style => @plan(style))
}

pub fn Sheet.set_allowances(edit self, mill: Allowances) {
  claim @mill == mill and @styles == old @styles and @looms == old @looms

  @mill = mill
}
