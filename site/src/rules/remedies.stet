// Ways out of a refusal. Each is tried on a copy of the style before it's offered.
import ./cell { entry_in }
import ./limits { past_limits, within_limits }
import ./loom { settings }
import ./plan { Plan }
import ./sheet { Sheet }
import ./solver { Job }
import ./style { Change, keeps_locks }
import ./towel { Measure }

pub type Idea =
  | solve_for(Measure)
  | move_loom
  | accept_nearest
  | accept_as_typed
  | bring_within_limits

// `plan` is what the style comes to after the changes.
pub data Remedy { idea: Idea, changes: List<Change>, plan: Plan }

pub fn remedies(sheet: Sheet, refused: Plan) -> List<Remedy> {
  // What's offered ends the refusal, and leaves every locked cell as it is.
  claim every remedy in result {
    remedy.plan.outcome is :made(_) and keeps_locks(refused.style, remedy.plan.style)
  }

  // What an offer promises is what its changes come to.
  claim every remedy in result {
    sheet.is_plan_for(sheet.edited(refused.style, remedy.changes), remedy.plan)
  }

  var found = List<Remedy>()
  if refused.made() is not none { return found }
  for (idea, changes) in ideas(sheet, refused) {
    style = sheet.edited(refused.style, changes) catch _ { continue }
    plan = sheet.plan(style)
    if plan.outcome is :made(_) { found.push(Remedy { idea, changes, plan }) }
  }

  found
}

fn ideas(sheet: Sheet, refused: Plan) -> List<(Idea, List<Change>)> {
  var found = List<(Idea, List<Change>)>()
  if refused.outcome is :blocked(:outside(_)) {
    found.push((:bring_within_limits, corrections(refused.job)))
  }

  // With the weight open, there's no target to solve for.
  for measure in settings {
    if refused.style.open is :weight { break }
    found.push((:solve_for(measure), [:open(:measure(measure))]))
  }

  for loom in sheet.looms { found.push((:move_loom, [:enter(:loom(loom.id))])) }
  if refused.result_weight() is some(weight) {
    idea: Idea = if refused.style.open is :nothing { :accept_as_typed } else { :accept_nearest }
    found.push((idea, [:enter(:weight(weight))]))
  }

  found
}

fn corrections(job: Job) -> List<Change> {
  towel = within_limits(job)
  past_limits(job).map(cell => Change.enter(entry_in(towel, cell)))
}
