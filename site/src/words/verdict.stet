// What the page says about a plan.
import ../rules/cell { entry_in }
import ../rules/loom { Fault, limited_cells }
import ../rules/nearest { nearest_achievable }
import ../rules/plan { Plan }
import ../rules/solver { Miss }
import ../rules/towel { Towel, TowelCell }
import ./figures
import ./hints

// A few words, for the grid.
pub fn brief(plan: Plan) -> Text {
  match plan.outcome {
    :made(towel) => "Makes {weight_of(plan, towel)}"
    :missed(_, towel) if plan.style.open is :nothing => "Refused: weighs {weight_of(plan, towel)}"
    :missed(_, towel) => "Refused: nearest {weight_of(plan, towel)}"
    :blocked(:outside(cell)) => "Refused: {cell.label().lower_ascii()} past limit"
    :blocked(:no_terry) => "Refused: all border"
    :blocked(:too_wide) => "Refused: too wide"
    :size_from_gsm => "Refused: gsm can't set a size"
  }
}

pub fn headline(plan: Plan) -> Text {
  match plan.outcome {
    :made(towel) => match plan.style.open {
      :measure(measure) => "{phrase(towel, :measure(measure))} makes {weight_of(plan, towel)}."
      else => "As typed, it weighs {weight_of(plan, towel)}."
    }
    :missed(_, towel) if plan.style.open is :nothing =>
      "Refused. As typed, it weighs {weight_of(plan, towel)}."
    :missed(_, towel) => "Refused. The nearest achievable weight is {weight_of(plan, towel)}."
    :blocked(_) => "Refused. It can't be woven on {plan.job.loom.name} as typed."
    :size_from_gsm => "Refused. Gsm can't set a size."
  }
}

// The sentence that goes after the headline.
pub fn reason(plan: Plan) -> Text {
  match plan.outcome {
    :made(_) if plan.style.open is :weight => "The weight is open, so there's no target to meet."
    :made(towel) => comparison(plan, towel)
    :missed(:off_target, towel) if plan.style.open is :measure(measure) =>
      "{phrase(towel, :measure(measure))} comes closest. {comparison(plan, towel)}"
    :missed(:off_target, towel) =>
      "No cell is open. {comparison(plan, towel)}{nearest_instead(plan)}"
    :missed(miss, towel) => out_of_reach(plan, miss, towel)
    :blocked(fault) => obstacle(plan, fault)
    :size_from_gsm => {
      size = if plan.style.open is :measure(:width) { "width" } else { "length" }
      "Type the {size}, or give the weight in g or lb/doz."
    }
  }
}

fn comparison(plan: Plan, towel: Towel) -> Text {
  target = plan.style.target
  error = plan.job.weight_of(towel) - target.steps
  if error == 0 { return "That's the target." }

  // It's rounded up, so that a miss is never written as if it were within the tolerance.
  share = figures.tenths((error.abs() * 1000).ceil_div(target.steps))
  side = if error > 0 { "over" } else { "under" }
  tolerance = figures.tenths(plan.job.mill.tolerance.units)
  wanted = figures.weight_text(target)
  "That's {share}% {side} the target of {wanted}, and the tolerance is {tolerance}%."
}

fn out_of_reach(plan: Plan, miss: Miss, towel: Towel) -> Text {
  target = figures.weight_text(plan.style.target)
  (side, end) = if miss == :too_heavy { ("heavier", "heaviest") } else { ("lighter", "lightest") }
  beyond = "{target} is {side} than {plan.job.loom.name} can make this towel"
  :measure(measure) =
    plan.style.open else return "{beyond} by changing any one setting.{nearest_instead(plan)}"
  "{beyond}. {phrase(towel, :measure(measure))} is the {end} it allows."
}

fn obstacle(plan: Plan, fault: Fault) -> Text {
  match fault {
    :outside(cell) =>
      "{phrase(plan.style.towel, cell)} is outside its limits of {hints.limits(plan, cell)}."
        + nearest_instead(plan)
    :no_terry => "The two borders take the whole length, and leave no room for loops."
    :too_wide => "Not even one towel fits between the selvages of its "
      + "{figures.tenths(plan.job.loom.reed.units)} cm reed."
  }
}

// The nearest achievable weight, and the typed cells that would have to change for it.
fn nearest_instead(plan: Plan) -> Text {
  towel = nearest_achievable(plan) else return ""
  typed = plan.style.towel
  moved = limited_cells
    .filter(cell => not plan.job.solves_for(cell) and towel.steps_in(cell) != typed.steps_in(cell))
    .map(cell => "{cell.label().lower_ascii()} {value_of(towel, cell)}")
  lead = if plan.outcome is :blocked(_) { "Within them, the" } else { "The" }
  how = if moved.is_empty() { "as typed" } else { "with {moved.join(" and ")}" }
  " {lead} nearest achievable weight is {weight_of(plan, towel)}, {how}."
}

// A cell's value as a phrase that can begin a sentence, such as "Loop height 4.76 mm".
pub fn phrase(towel: Towel, cell: TowelCell) -> Text { "{cell.label()} {value_of(towel, cell)}" }

// A border's cell that's at "same" has the terry's value.
pub fn value_of(towel: Towel, cell: TowelCell) -> Text {
  match cell {
    :measure(_) if entry_in(towel, cell) is :yarn(_, yarn) => figures.yarn_text(yarn)
    :measure(measure) => figures.number_with_unit(cell, towel.get(measure))
    :dobby(:border_weft) => figures.yarn_text(towel.yarn(:border_weft))
    :dobby(:border_picks) => figures.number_with_unit(cell, towel.border_density())
  }
}

pub fn weight_of(plan: Plan, towel: Towel) -> Text {
  figures.weight_in(plan.style.target.unit, plan.job.weight_of(towel))
}
