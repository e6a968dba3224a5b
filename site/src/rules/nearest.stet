// The towel whose weight a refused style's card calls the nearest achievable.
import ./limits { is_dobby_brought_back, nearest_within_limits, within_dobby_limits }
import ./loom { settings }
import ./plan { Plan, has_no_size_from_gsm }
import ./solver { Job }
import ./style { Style }
import ./towel { Towel, differ_only_in }

must not panic

// Whether the loom can weave the towel with just one unlocked setting changed from the job's.
spec fn is_one_setting_away(style: Style, job: Job, towel: Towel) -> Bool {
  job.loom.can_weave(towel, job.mill) and any setting in settings {
    not style.is_locked(:measure(setting)) and differ_only_in(towel, job.towel, setting)
  }
}

pub fn nearest_achievable(plan: Plan) -> Towel? {
  claim if result is some(towel) { plan.job.loom.can_weave(towel, plan.job.mill) }
  claim if result is some(towel) { has_no_size_from_gsm(plan.style, towel) }
  claim if plan.outcome is :size_from_gsm { result is none }
  claim if plan.outcome is :blocked(:outside(setting)) {
    result == nearest_within_limits(plan.job, setting)
  }

  // A border's cell is never varied to reach a weight. It's as typed, or at the limit that it
  // passed.
  claim if result is some(towel) { is_dobby_brought_back(plan.job.loom, plan.job.towel, towel) }
  claim if plan.outcome is :blocked(:dobby_outside(_)) { result == nearest_at_dobby_limits(plan) }

  // A row that misses its target with no cell open always has one. It's the towel as typed, unless
  // an unlocked setting comes nearer.
  claim if plan.style.open is :nothing and plan.outcome is :missed(_, typed) {
    result is some(towel)
      and (towel == typed
        or (is_one_setting_away(plan.style, plan.job, towel)
          and plan.job.error(towel) < plan.job.error(typed)))
  }

  // With no cell open, no unlocked setting comes nearer.
  claim if plan.style.open is :nothing and plan.made() is none and result is some(towel) {
    every other: Towel {
      if is_one_setting_away(plan.style, plan.job, other) {
        plan.job.error(towel) <= plan.job.error(other)
      }
    }
  }

  match plan.outcome {
    :blocked(:outside(setting)) => nearest_within_limits(plan.job, setting)
    :blocked(:dobby_outside(_)) => nearest_at_dobby_limits(plan)
    :missed(_, _) if plan.style.open is :nothing => nearest_by_one_setting(plan.style, plan.job)
    else => plan.nearest()
  }
}

// What the row comes to with each border cell at the limit that it passed.
fn nearest_at_dobby_limits(plan: Plan) -> Towel? {
  spec corrected = Job { ..plan.job, towel: within_dobby_limits(plan.job) }
  claim (result is none) == (every towel: Towel { not corrected.permits(towel) })

  // Only the open cell changes besides, and nothing in it comes nearer.
  claim if result is some(towel) and plan.style.open is not :nothing {
    corrected.permits(towel)
      and (plan.style.open is :weight or every other: Towel {
        if corrected.permits(other) { plan.job.error(towel) <= plan.job.error(other) }
      })
  }

  // With no cell open, the same goes for any one unlocked setting.
  claim if result is some(towel) and plan.style.open is :nothing {
    (towel == corrected.towel or is_one_setting_away(plan.style, corrected, towel))
      and every other: Towel {
        if is_one_setting_away(plan.style, corrected, other) {
          plan.job.error(towel) <= plan.job.error(other)
        }
      }
  }

  job = Job { ..plan.job, towel: within_dobby_limits(plan.job) }
  (:made(towel) | :missed(_, towel)) = job.solve() else return none
  if job.open is :nothing { nearest_by_one_setting(plan.style, job) } else { towel }
}

// A tie goes to the job's own towel, and then to the first of the settings.
fn nearest_by_one_setting(style: Style, job: Job) -> Towel {
  var nearest = job.towel
  for setting in settings {
    if style.is_locked(:measure(setting)) { continue }
    towel = job.by_opening(setting) else continue
    if job.error(towel) < job.error(nearest) { nearest = towel }
  }

  nearest
}
