// What a style can come to when a setting or a border's cell has been typed past its loom's limit.
import ./loom { Loom, settings }
import ./solver { Job }
import ./towel { Dobby, Measure, Role, Towel, Yarn, have_same_dobby }

must not panic

spec fn nearest_in(value: Int, least: Int, most: Int) -> Int {
  if value < least { least } else if value > most { most } else { value }
}

// No yarn has a count above 100, even where a loom would need one for that many plies.
spec fn nearest_count(loom: Loom, yarn: Yarn) -> Int {
  min(nearest_in(yarn.count, loom.coarsest * yarn.plies, loom.finest * yarn.plies), 100)
}

// Whether each border cell that was past a limit is now at that limit. The other is as it was
// typed.
pub spec fn is_dobby_brought_back(loom: Loom, typed: Towel, towel: Towel) -> Bool {
  (match typed.border_picks {
    some(was) => towel.border_picks is some(now)
      and now == nearest_in(was, loom.fewest_picks, loom.most_border_picks)
    none => towel.border_picks is none
  })
    and match typed.border_weft {
      some(was) => towel.border_weft is some(now)
        and now.count == nearest_count(loom, was)
        and now.plies == was.plies
      none => towel.border_weft is none
    }
}

// Whether each cell that was past a limit is now at that limit, and all else is as it was typed.
spec fn is_brought_back(loom: Loom, typed: Towel, towel: Towel) -> Bool {
  towel.loop_height.units
      == nearest_in(typed.loop_height.units, loom.lowest_loop.units, loom.highest_loop.units)
    and towel.picks == nearest_in(typed.picks, loom.fewest_picks, loom.most_picks)
    and towel.ends == nearest_in(typed.ends, loom.fewest_ends, loom.most_ends)
    and (every role: Role {
      towel.yarn(role).count == nearest_count(loom, typed.yarn(role))
        and towel.yarn(role).plies == typed.yarn(role).plies
    })
    and is_dobby_brought_back(loom, typed, towel)
    and every measure: Measure {
      measure is :loop_height | :picks | :ends | :pile | :ground | :weft
        or towel.get(measure) == typed.get(measure)
    }
}

// The towel with each border cell that's past a limit brought back to that limit.
pub fn within_dobby_limits(job: Job) -> Towel {
  claim is_dobby_brought_back(job.loom, job.towel, result)
  claim result
    == Towel { ..job.towel, border_weft: result.border_weft, border_picks: result.border_picks }

  var towel = job.towel
  if edit towel.border_picks is some(picks) {
    (least, most) = job.loom.dobby_limits(:border_picks, job.towel)
    picks = min(max(picks, least), most)
  }

  if edit towel.border_weft is some(yarn) {
    (least, most) = job.loom.dobby_limits(:border_weft, job.towel)
    yarn.count = min(min(max(yarn.count, least), most), Measure.weft.high)
  }

  towel
}

// The same, with each setting brought back too.
pub fn within_limits(job: Job) -> Towel {
  claim is_brought_back(job.loom, job.towel, result)

  var towel = within_dobby_limits(job)
  for measure in settings {
    (least, most) = job.loom.limits(measure, towel)
    steps = min(max(towel.get(measure), least), most)
    towel = towel.having(measure, steps.clamp(measure.low, measure.high))
  }

  towel
}

// Whether the loom can weave the towel, and it's the corrected one but for the open cell and this
// setting. With the weight open there's no target to move the setting for, so it stays at its
// limit.
spec fn is_within_reach(job: Job, setting: Measure, towel: Towel) -> Bool {
  corrected = within_limits(job)
  job.loom.can_weave(towel, job.mill)
    and (every role: Role { towel.yarn(role).plies == corrected.yarn(role).plies })
    and have_same_dobby(towel, corrected)
    and every measure: Measure {
      job.open == :measure(measure)
        or (measure == setting and job.open is not :weight)
        or towel.get(measure) == corrected.get(measure)
    }
}

// The towel that's nearest to the target, with `setting` anywhere within its limits and the open
// cell solved again. Any other cell that's past a limit is brought back to it.
pub fn nearest_within_limits(job: Job, setting: Measure) -> Towel? {
  proved require not job.asks_size_from_gsm()

  // The weight that's shown can be achieved: the loom can weave this very towel.
  claim if result is some(towel) { is_within_reach(job, setting, towel) }

  // No buyer is told that a weight is the nearest when another value of the setting comes nearer.
  claim if result is some(towel) {
    job.open is :weight or every other: Towel {
      if is_within_reach(job, setting, other) { job.error(towel) <= job.error(other) }
    }
  }

  // There's always one to show, unless the loom can weave none of them.
  claim (result is none) == (every towel: Towel { not is_within_reach(job, setting, towel) })

  // The card offers to solve for this setting too, and mustn't name two values for one weight.
  if job.open is :nothing and past_limits(job) == [setting] {
    return Job { ..job, towel: within_dobby_limits(job) }.by_opening(setting)
  }

  corrected = within_limits(job)
  limit = corrected.get(setting)
  (least, most) = if job.open is :weight {
    (limit, limit)
  } else {
    job.loom.limits(setting, corrected)
  }

  var found = List<Towel>()
  for steps in max(least, setting.low)..=min(most, setting.high) {
    invariant every towel in found { is_within_reach(job, setting, towel) }
    invariant every other: Towel {
      if is_within_reach(job, setting, other) and other.get(setting) < steps {
        any towel in found { job.open is :weight or job.error(towel) <= job.error(other) }
      }
    }

    tried = Job { ..job, towel: corrected.having(setting, steps) }
    prove every other: Towel {
      if tried.permits(other) { is_within_reach(job, setting, other) }
    }

    prove every other: Towel {
      if is_within_reach(job, setting, other) and other.get(setting) == steps {
        tried.permits(other)
      }
    }

    if tried.solve() is :made(towel) | :missed(_, towel) { found.push(towel) }
  }

  // Of those that are equally near, the least change from what was typed.
  nearest = try found.min_by(towel => (job.error(towel), (towel.get(setting) - limit).abs()))

  // Saying this here keeps the proof steady.
  prove every towel in found { job.error(nearest) <= job.error(towel) }
  nearest
}

// The typed settings that are past a limit.
pub fn past_limits(job: Job) -> List<Measure> {
  claim every measure: Measure {
    result.has(measure)
      == (job.loom.is_past_limit(measure, job.towel) and job.open != :measure(measure))
  }

  settings.filter(
    measure => job.open != :measure(measure) and not job.loom.allows(measure, job.towel)
  )
}

pub fn past_dobby_limits(job: Job) -> List<Dobby> {
  claim every dobby: Dobby {
    result.has(dobby) == job.loom.is_past_dobby_limit(dobby, job.towel)
  }

  Dobby.all.filter(dobby => not job.loom.allows_dobby(dobby, job.towel))
}
