// One style laid across each of the mill's looms, all to the same scale.
import ../rules/loom { Layout }
import ../rules/plan { Plan }
import ../rules/weave { weave }
import ../words/figures
import ../words/verdict
import ../worksheet
import ./style_commands

pub view LoomFits(plan: Plan) {
  live looms = worksheet.sheet.looms
  live widest = @looms.map(loom => loom.reed.units).max() else 1

  <section class="panel fits">
    <h3>"Across each loom"</h3>
    <ul>
      for loom in @looms {
        <Fit plan={Plan(plan.style, loom, plan.job.mill)} widest={@widest}/>
      }
    </ul>
  </section>
}

view Fit(plan: Plan, widest: Int) {
  live loom = plan.job.loom

  <li class.chosen={@loom.id == plan.style.loom}>
    <div class="fit-title">
      <strong>{@loom.name}</strong>
      <span class="fit-summary">{summary(plan)}</span>
      if @loom.id == plan.style.loom {
        <span class="badge primary">"Chosen"</span>
      } else {
        <button
          class="small"
          aria-label="Use {@loom.name}"
          disabled={plan.style.is_locked(:loom)}
          on.click={style_commands.change(plan.style.id, [:enter(:loom(@loom.id))])}
        >
          "Use"
        </button>
      }
    </div>
    // The drawing's width is in millimeters.
    <svg viewBox="0 0 {widest} 10" preserveAspectRatio="none" aria-hidden="true">
      <rect class="reed" width={@loom.reed.units} height="10"/>
      if plan.layout() is some(layout) { <Cloth layout={layout}/> }
    </svg>
  </li>
}

view Cloth(layout: Layout) {
  live right = layout.left_of(layout.across - 1) + layout.towel_width

  for left in [layout.left_of(0) - layout.selvage, @right] key left {
    <rect class="selvage" x={left} y="1" width={layout.selvage} height="8"/>
  }
  for index in 0..layout.across {
    <rect class="towel" x={layout.left_of(index)} y="1" width={layout.towel_width} height="8"/>
  }
}

fn summary(plan: Plan) -> Text {
  (some(towel), some(layout)) = (plan.made(), plan.layout()) else return verdict.brief(plan)
  pile_ends = layout.across * weave(towel, plan.job.mill).pile_ends

  // The share is rounded down, so that only a full reed is 100%.
  share = layout.used() * 100 / layout.reed
  width = "{figures.tenths(layout.used())} of {figures.tenths(layout.reed)} cm ({share}%)"
  "{layout.across} across · {width} · {pile_ends.with_commas()} pile ends"
}
