// The towel whose weight a refused style's card calls the nearest achievable.
import ./limits { is_dobby_brought_back, past_limits, within_limits }
import ./loom { settings }
import ./plan { Plan, has_no_size_from_gsm }
import ./solver { Job }
import ./style { Style }
import ./towel { Measure, Role, Towel, differ_only_in, have_same_dobby }

must not panic

// Whether the loom can weave the towel with just one unlocked setting changed from the job's.
spec fn is_one_setting_away(style: Style, job: Job, towel: Towel) -> Bool {
  job.loom.can_weave(towel, job.mill) and any setting in settings {
    not style.is_locked(:measure(setting)) and differ_only_in(towel, job.towel, setting)
  }
}

pub fn nearest_achievable(plan: Plan) -> Towel? {
  claim if result is some(towel) { plan.job.loom.can_weave(towel, plan.job.mill) }
  claim if result is some(towel) { has_no_size_from_gsm(plan.style, towel) }
  claim if plan.outcome is :size_from_gsm { result is none }
  claim if plan.outcome is :blocked(:outside(:measure(setting))) {
    result == nearest_within_limits(plan.job, setting)
  }

  // A border's cell is never varied to reach a weight. It's as typed, or at the limit that it
  // passed.
  claim if result is some(towel) { is_dobby_brought_back(plan.job.loom, plan.job.towel, towel) }
  claim if plan.outcome is :blocked(:outside(:dobby(_))) { result == nearest_at_dobby_limits(plan) }

  // A row that misses its target with no cell open always has one. It's the towel as typed, unless
  // an unlocked setting comes nearer.
  claim if plan.style.open is :nothing and plan.outcome is :missed(_, typed) {
    result is some(towel)
      and (towel == typed
        or (is_one_setting_away(plan.style, plan.job, towel)
          and plan.job.error(towel) < plan.job.error(typed)))
  }

  // With no cell open, no unlocked setting comes nearer.
  claim if plan.style.open is :nothing and plan.made() is none and result is some(towel) {
    every other: Towel {
      if is_one_setting_away(plan.style, plan.job, other) {
        plan.job.error(towel) <= plan.job.error(other)
      }
    }
  }

  match plan.outcome {
    :blocked(:outside(:measure(setting))) => nearest_within_limits(plan.job, setting)
    :blocked(:outside(:dobby(_))) => nearest_at_dobby_limits(plan)
    :missed(_, _) if plan.style.open is :nothing => nearest_by_one_setting(plan.style, plan.job)
    else => plan.result_towel()
  }
}

// Whether the loom can weave the towel, and it's the corrected one but for the open cell and this
// setting. With the weight open there's no target to move the setting for, so it stays at its
// limit.
spec fn is_within_reach(job: Job, setting: Measure, towel: Towel) -> Bool {
  corrected = within_limits(job)
  job.loom.can_weave(towel, job.mill)
    and (every role: Role { towel.yarn(role).plies == corrected.yarn(role).plies })
    and have_same_dobby(towel, corrected)
    and every measure: Measure {
      job.open == :measure(measure)
        or (measure == setting and job.open is not :weight)
        or towel.get(measure) == corrected.get(measure)
    }
}

// The towel that's nearest to the target, with `setting` anywhere within its limits and the open
// cell solved again. Any other cell that's past a limit is brought back to it.
fn nearest_within_limits(job: Job, setting: Measure) -> Towel? {
  proved require not job.asks_size_from_gsm()

  // The weight that's shown can be achieved: the loom can weave this very towel.
  claim if result is some(towel) { is_within_reach(job, setting, towel) }

  // No buyer is told that a weight is the nearest when another value of the setting comes nearer.
  claim if result is some(towel) {
    job.open is :weight or every other: Towel {
      if is_within_reach(job, setting, other) { job.error(towel) <= job.error(other) }
    }
  }

  // There's always one to show, unless the loom can weave none of them.
  claim (result is none) == (every towel: Towel { not is_within_reach(job, setting, towel) })

  corrected = within_limits(job)

  // The card offers to solve for this setting too, and mustn't name two values for one weight.
  if job.open is :nothing
      and past_limits(job).filter(cell => cell is :measure(_)) == [:measure(setting)] {
    return Job { ..job, towel: corrected }.by_opening(setting)
  }

  limit = corrected.get(setting)
  (least, most) = if job.open is :weight {
    (limit, limit)
  } else {
    job.loom.limits(:measure(setting), corrected)
  }

  var found = List<Towel>()
  for steps in max(least, setting.low)..=min(most, setting.high) {
    invariant every towel in found { is_within_reach(job, setting, towel) }
    invariant every other: Towel {
      if is_within_reach(job, setting, other) and other.get(setting) < steps {
        any towel in found { job.open is :weight or job.error(towel) <= job.error(other) }
      }
    }

    tried = Job { ..job, towel: corrected.having(setting, steps) }
    prove every other: Towel {
      if tried.permits(other) { is_within_reach(job, setting, other) }
    }

    prove every other: Towel {
      if is_within_reach(job, setting, other) and other.get(setting) == steps {
        tried.permits(other)
      }
    }

    if tried.solve().towel() is some(towel) { found.push(towel) }
  }

  // Of those that are equally near, the least change from what was typed.
  nearest = try found.min_by(towel => (job.error(towel), (towel.get(setting) - limit).abs()))

  // Saying this here keeps the proof steady.
  prove every towel in found { job.error(nearest) <= job.error(towel) }
  nearest
}

// What the row comes to when only its border is past a limit. Unlike a setting, a border's cell is
// the buyer's design, so it's taken at that limit and no other value is tried.
fn nearest_at_dobby_limits(plan: Plan) -> Towel? {
  spec corrected = Job { ..plan.job, towel: within_limits(plan.job) }
  claim (result is none) == (every towel: Towel { not corrected.permits(towel) })

  // Only the open cell changes besides, and nothing in it comes nearer.
  claim if result is some(towel) and plan.style.open is not :nothing {
    corrected.permits(towel)
      and (plan.style.open is :weight or every other: Towel {
        if corrected.permits(other) { plan.job.error(towel) <= plan.job.error(other) }
      })
  }

  // With no cell open, the same goes for any one unlocked setting.
  claim if result is some(towel) and plan.style.open is :nothing {
    (towel == corrected.towel or is_one_setting_away(plan.style, corrected, towel))
      and every other: Towel {
        if is_one_setting_away(plan.style, corrected, other) {
          plan.job.error(towel) <= plan.job.error(other)
        }
      }
  }

  job = Job { ..plan.job, towel: within_limits(plan.job) }
  towel = try job.solve().towel()
  if job.open is :nothing { nearest_by_one_setting(plan.style, job) } else { towel }
}

// A tie goes to the job's own towel, and then to the first of the settings.
fn nearest_by_one_setting(style: Style, job: Job) -> Towel {
  var nearest = job.towel
  for setting in settings {
    if style.is_locked(:measure(setting)) { continue }
    towel = job.by_opening(setting) else continue
    if job.error(towel) < job.error(nearest) { nearest = towel }
  }

  nearest
}
