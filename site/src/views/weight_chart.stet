// How the weight follows the open cell across all that the loom allows, and where the target is.
import ../rules/plan { Plan }
import ../rules/solver { Job }
import ../rules/towel { Measure, Towel }
import ../rules/weight { fine_weight, parts }
import ../words/figures
import ../words/verdict

// The edges of the plot, in a drawing that's 400 by 280.
const left = 16.0
const right = 384.0
const top = 26.0
const bottom = 226.0

// With more choices than this, they're drawn as a line alone.
const most_dots = 40

// What's plotted, and the values at the plot's edges. Weights are in parts of a step.
data Plot { job: Job, measure: Measure, choices: List<Towel>, lightest: Int, heaviest: Int }

fn plot_for(plan: Plan) -> Plot? {
  // With no measure open, the chart shows what another loop height would do.
  measure = if plan.style.open is :measure(open) { open } else { Measure.loop_height }
  job = Job { ..plan.job, open: :measure(measure) }
  choices = job.choices()
  var weights = choices.map(towel => fine_weight(towel, job.target.unit, job.mill))
  if weights.is_empty() { return none }
  if plan.style.open is not :weight { weights.push(job.target.steps * parts) }
  Plot { job, measure, choices, lightest: try weights.min(), heaviest: try weights.max() }
}

fn Plot.first(self) -> Towel { @choices[0] }
fn Plot.last(self) -> Towel { @choices[@choices.size - 1] }

fn Plot.x(self, towel: Towel) -> F64 {
  left + (right - left) * share(towel.get(@measure), @first().get(@measure), @last().get(@measure))
}

fn Plot.y(self, towel: Towel) -> F64 { @level(fine_weight(towel, @job.target.unit, @job.mill)) }

fn Plot.level(self, weight: Int) -> F64 {
  bottom - (bottom - top) * share(weight, @lightest, @heaviest)
}

fn share(value: Int, low: Int, high: Int) -> F64 {
  if low == high { 0.5 } else { F64(value - low) / F64(high - low) }
}

fn Plot.points(self) -> Text {
  @choices.map(towel => "{@x(towel).to_fixed(1)},{@y(towel).to_fixed(1)}").join(" ")
}

pub view WeightChart(plan: Plan) {
  live found = plot_for(plan)

  plot = @found else return

  <section class="panel chart">
    <h3>"Weight by {plot.measure.label.lower_ascii()}"</h3>
    <svg viewBox="0 0 400 280" role="img" aria-label={description(plan, plot)}>
      <rect
        class="reach"
        x={left}
        y={top - 24.0}
        width={right - left}
        height={bottom - top + 36.0}
      />
      <polyline class="curve" points={plot.points()}/>
      if plot.choices.size <= most_dots {
        for i, towel in plot.choices key i {
          <circle class="choice" cx={plot.x(towel)} cy={plot.y(towel)} r="2.5"/>
        }
      }
      if plan.style.open is not :weight { <Target plot={plot}/> }
      if plan.result_towel() is some(towel) {
        <circle
          class="answer"
          class.refused={plan.made() is none}
          cx={plot.x(towel).to_fixed(1)}
          cy={plot.y(towel).to_fixed(1)}
          r="6"
        />
      }
      <End plan={plan} plot={plot} towel={plot.first()} x={left} anchor="start"/>
      <End plan={plan} plot={plot} towel={plot.last()} x={right} anchor="end"/>
      <text x="200" y="255" text-anchor="middle">"← all that the loom allows →"</text>
    </svg>
  </section>
}

view End(plan: Plan, plot: Plot, towel: Towel, x: F64, anchor: Literal) {
  <text x={x} y="255" text-anchor={anchor}>{verdict.value_of(towel, :measure(plot.measure))}</text>
  <text class="end-weight" x={x} y="273" text-anchor={anchor}>
    {verdict.weight_of(plan, towel)}
  </text>
}

view Target(plot: Plot) {
  live level = plot.level(plot.job.target.steps * parts)

  // The label goes at the end where the curve is farther from the line.
  live is_on_left = (plot.y(plot.first()) - @level).abs() > (plot.y(plot.last()) - @level).abs()

  <line class="target" x1={left} x2={right} y1={@level.to_fixed(1)} y2={@level.to_fixed(1)}/>
  <text
    class="target-label"
    x={if @is_on_left { left + 6.0 } else { right - 6.0 }}
    y={@level - 6.0}
    text-anchor={if @is_on_left { "start" } else { "end" }}
  >
    "Target {figures.weight_text(plot.job.target)}"
  </text>
}

fn description(plan: Plan, plot: Plot) -> Text {
  ends = [plot.first(), plot.last()].map(towel => {
    "{verdict.phrase(towel, :measure(plot.measure))} gives {verdict.weight_of(plan, towel)}."
  })

  ends.join(" ")
}
