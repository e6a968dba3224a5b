// What the page says about a plan.
import ../rules/cell { entry_in }
import ../rules/limits { past_dobby_limits }
import ../rules/loom { Fault, settings }
import ../rules/nearest { nearest_achievable }
import ../rules/plan { Plan }
import ../rules/solver { Miss }
import ../rules/towel { Dobby, Measure, Towel }
import ./figures
import ./hints

// A few words, for the grid.
pub fn brief(plan: Plan) -> Text {
  match plan.outcome {
    :made(towel) => "Makes {weight_of(plan, towel)}"
    :missed(_, towel) if plan.style.open is :nothing => "Refused: weighs {weight_of(plan, towel)}"
    :missed(_, towel) => "Refused: nearest {weight_of(plan, towel)}"
    :blocked(:outside(measure)) => "Refused: {measure.label.lower_ascii()} past limit"
    :blocked(:dobby_outside(dobby)) => "Refused: {dobby.label.lower_ascii()} past limit"
    :blocked(:no_terry) => "Refused: all border"
    :blocked(:too_wide) => "Refused: too wide"
    :size_from_gsm => "Refused: gsm can't set a size"
  }
}

pub fn headline(plan: Plan) -> Text {
  match plan.outcome {
    :made(towel) => match plan.style.open {
      :measure(measure) => "{setting(towel, measure)} makes {weight_of(plan, towel)}."
      else => "As typed, it weighs {weight_of(plan, towel)}."
    }
    :missed(_, towel) if plan.style.open is :nothing =>
      "Refused. As typed, it weighs {weight_of(plan, towel)}."
    :missed(_, towel) => "Refused. The nearest achievable weight is {weight_of(plan, towel)}."
    :blocked(_) => "Refused. It can't be woven on {plan.job.loom.name} as typed."
    :size_from_gsm => "Refused. Gsm can't set a size."
  }
}

// The sentence that goes after the headline.
pub fn reason(plan: Plan) -> Text {
  match plan.outcome {
    :made(_) if plan.style.open is :weight => "The weight is open, so there's no target to meet."
    :made(towel) => comparison(plan, towel)
    :missed(:off_target, towel) if plan.style.open is :measure(measure) =>
      "{setting(towel, measure)} comes closest. {comparison(plan, towel)}"
    :missed(:off_target, towel) =>
      "No cell is open. {comparison(plan, towel)}{nearest_instead(plan)}"
    :missed(miss, towel) => out_of_reach(plan, miss, towel)
    :blocked(fault) => obstacle(plan, fault)
    :size_from_gsm => {
      size = if plan.style.open is :measure(:width) { "width" } else { "length" }
      "Type the {size}, or give the weight in g or lb/doz."
    }
  }
}

fn comparison(plan: Plan, towel: Towel) -> Text {
  target = plan.style.target
  error = plan.job.weight_of(towel) - target.steps
  if error == 0 { return "That's the target." }

  // It's rounded up, so that a miss is never written as if it were within the tolerance.
  share = figures.tenths((error.abs() * 1000).ceil_div(target.steps))
  side = if error > 0 { "over" } else { "under" }
  tolerance = figures.tenths(plan.job.mill.tolerance.units)
  wanted = figures.weight_text(target)
  "That's {share}% {side} the target of {wanted}, and the tolerance is {tolerance}%."
}

fn out_of_reach(plan: Plan, miss: Miss, towel: Towel) -> Text {
  target = figures.weight_text(plan.style.target)
  (side, end) = if miss == :too_heavy { ("heavier", "heaviest") } else { ("lighter", "lightest") }
  beyond = "{target} is {side} than {plan.job.loom.name} can make this towel"
  :measure(measure) =
    plan.style.open else return "{beyond} by changing any one setting.{nearest_instead(plan)}"
  "{beyond}. {setting(towel, measure)} is the {end} it allows."
}

fn obstacle(plan: Plan, fault: Fault) -> Text {
  match fault {
    :outside(measure) =>
      "{setting(plan.style.towel, measure)} is outside its limits of {hints.limits(plan, measure)}."
        + nearest_instead(plan)
    :dobby_outside(dobby) =>
      "{dobby.label} {dobby_value(plan.style.towel, dobby)} is outside its limits of "
        + "{hints.dobby_limits(plan, dobby)}.{nearest_instead(plan)}"
    :no_terry => "The two borders take the whole length, and leave no room for loops."
    :too_wide => "Not even one towel fits between the selvages of its "
      + "{figures.tenths(plan.job.loom.reed.units)} cm reed."
  }
}

// The nearest achievable weight, and the typed cells that would have to change for it.
fn nearest_instead(plan: Plan) -> Text {
  towel = nearest_achievable(plan) else return ""
  moved_settings = settings
    .filter(it => plan.style.open != :measure(it) and towel.get(it) != plan.style.towel.get(it))
    .map(measure => "{measure.label.lower_ascii()} {value_of(towel, measure)}")
  moved = moved_settings + past_dobby_limits(plan.job)
    .map(dobby => "{dobby.label.lower_ascii()} {dobby_value(towel, dobby)}")
  lead = if plan.outcome is :blocked(_) { "Within them, the" } else { "The" }
  how = if moved.is_empty() { "as typed" } else { "with {moved.join(" and ")}" }
  " {lead} nearest achievable weight is {weight_of(plan, towel)}, {how}."
}

// A measure's value as a phrase that can begin a sentence, such as "Loop height 4.76 mm".
pub fn setting(towel: Towel, measure: Measure) -> Text {
  "{measure.label} {value_of(towel, measure)}"
}

pub fn value_of(towel: Towel, measure: Measure) -> Text {
  if entry_in(towel, measure) is :yarn(_, yarn) { return figures.yarn_text(yarn) }
  figures.number_with_unit(measure, towel.get(measure))
}

fn dobby_value(towel: Towel, dobby: Dobby) -> Text {
  match dobby {
    :border_picks => "{towel.border_density()} {dobby.unit}"
    :border_weft => figures.yarn_text(towel.yarn(:border_weft))
  }
}

pub fn weight_of(plan: Plan, towel: Towel) -> Text {
  figures.weight_in(plan.style.target.unit, plan.job.weight_of(towel))
}
