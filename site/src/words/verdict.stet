// What the page says about a plan.
import ../rules/plan { Plan }
import ./figures

// A few words, for the grid.
pub fn brief(plan: Plan) -> Text {
  match plan.outcome {
    :made(towel) => "Makes {figures.weight_in(plan.style.target.unit, plan.job.weight_of(towel))}"
    :missed(_, towel) =>
      "Refused: nearest {figures.weight_in(plan.style.target.unit, plan.job.weight_of(towel))}"
    :blocked(:outside(measure)) => "Refused: {measure.label.lower_ascii()} past limit"
    :blocked(:no_terry) => "Refused: all border"
    :blocked(:too_wide) => "Refused: too wide"
  }
}
