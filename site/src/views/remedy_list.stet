// Buttons that end a style's refusal.
import ../rules/plan { Plan }
import ../rules/remedies { Remedy, remedies }
import ../words/verdict
import ../worksheet
import ./style_commands

pub view RemedyList(plan: Plan) {
  live offered = remedies(worksheet.sheet, plan)

  if @offered.is_empty() { return }
  <div class="remedies" role="group" aria-label="Ways to make it">
    for remedy in @offered key title(remedy) {
      <button on.click={style_commands.change(plan.style.id, remedy.changes)}>
        <strong>{title(remedy)}</strong>" "<small>{promise(remedy)}</small>
      </button>
    }
  </div>
}

fn title(remedy: Remedy) -> Text {
  match remedy.idea {
    :solve_for(measure) => "Solve for {measure.label.lower_ascii()}"
    :move_loom => "Move to {remedy.plan.job.loom.name}"
    :accept_nearest => "Accept the nearest weight"
    :accept_as_typed => "Accept the weight as typed"
    :bring_within_limits => "Bring it within the limits"
  }
}

fn promise(remedy: Remedy) -> Text {
  plan = remedy.plan

  // This one changes what's typed, so its weight isn't the towel's as typed.
  if remedy.idea is :bring_within_limits
      and plan.style.open is not :measure(_)
      and plan.made() is some(towel) {
    return "Then it weighs {verdict.weight_of(plan, towel)}."
  }

  verdict.headline(plan)
}
