// The towel whose weight a refused style's card calls the nearest achievable.
import ./limits { nearest_within_limits }
import ./loom { settings }
import ./plan { Plan, has_no_size_from_gsm }
import ./towel { Towel, differ_only_in }

must not panic

// Whether the loom can weave the towel with just one unlocked setting changed from what's typed.
spec fn is_one_setting_away(plan: Plan, towel: Towel) -> Bool {
  plan.job.loom.can_weave(towel, plan.job.mill) and any setting in settings {
    not plan.style.is_locked(:measure(setting)) and differ_only_in(towel, plan.job.towel, setting)
  }
}

pub fn nearest_achievable(plan: Plan) -> Towel? {
  claim if result is some(towel) { plan.job.loom.can_weave(towel, plan.job.mill) }
  claim if result is some(towel) { has_no_size_from_gsm(plan.style, towel) }
  claim if plan.outcome is :size_from_gsm { result is none }
  claim if plan.outcome is :blocked(:outside(setting)) {
    result == nearest_within_limits(plan.job, setting)
  }

  // A row that misses its target with no cell open always has one. It's the towel as typed, unless
  // an unlocked setting comes nearer.
  claim if plan.style.open is :nothing and plan.outcome is :missed(_, typed) {
    result is some(towel)
      and (towel == typed
        or (is_one_setting_away(plan, towel) and plan.job.error(towel) < plan.job.error(typed)))
  }

  // With no cell open, no unlocked setting comes nearer.
  claim if plan.style.open is :nothing and plan.made() is none and result is some(towel) {
    every other: Towel {
      if is_one_setting_away(plan, other) { plan.job.error(towel) <= plan.job.error(other) }
    }
  }

  match plan.outcome {
    :blocked(:outside(setting)) => nearest_within_limits(plan.job, setting)
    :missed(_, _) if plan.style.open is :nothing => nearest_by_one_setting(plan)
    else => plan.nearest()
  }
}

// A tie goes to the towel as typed, and then to the first of the settings.
fn nearest_by_one_setting(plan: Plan) -> Towel {
  var nearest = plan.job.towel
  for setting in settings {
    if plan.style.is_locked(:measure(setting)) { continue }
    towel = plan.job.by_opening(setting) else continue
    if plan.job.error(towel) < plan.job.error(nearest) { nearest = towel }
  }

  nearest
}
