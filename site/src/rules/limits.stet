// Finds the cells that have been typed past their loom's limits, and brings them back.
import ./loom { Loom, settings }
import ./solver { Job }
import ./towel { Dobby, Measure, Role, Towel, Yarn }

must not panic

spec fn nearest_in(value: Int, least: Int, most: Int) -> Int {
  if value < least { least } else if value > most { most } else { value }
}

// No yarn has a count above 100, even where a loom would need one for that many plies.
spec fn nearest_count(loom: Loom, yarn: Yarn) -> Int {
  min(nearest_in(yarn.count, loom.coarsest * yarn.plies, loom.finest * yarn.plies), 100)
}

// Whether each border cell that was past a limit is now at that limit. The other is as it was
// typed.
pub spec fn is_dobby_brought_back(loom: Loom, typed: Towel, towel: Towel) -> Bool {
  (match typed.border_picks {
    some(was) => towel.border_picks is some(now)
      and now == nearest_in(was, loom.fewest_picks, loom.most_border_picks)
    none => towel.border_picks is none
  })
    and match typed.border_weft {
      some(was) => towel.border_weft is some(now)
        and now.count == nearest_count(loom, was)
        and now.plies == was.plies
      none => towel.border_weft is none
    }
}

// Whether each cell that was past a limit is now at that limit, and all else is as it was typed.
spec fn is_brought_back(loom: Loom, typed: Towel, towel: Towel) -> Bool {
  towel.loop_height.units
      == nearest_in(typed.loop_height.units, loom.lowest_loop.units, loom.highest_loop.units)
    and towel.picks == nearest_in(typed.picks, loom.fewest_picks, loom.most_picks)
    and towel.ends == nearest_in(typed.ends, loom.fewest_ends, loom.most_ends)
    and (every role: Role {
      towel.yarn(role).count == nearest_count(loom, typed.yarn(role))
        and towel.yarn(role).plies == typed.yarn(role).plies
    })
    and is_dobby_brought_back(loom, typed, towel)
    and every measure: Measure {
      measure is :loop_height | :picks | :ends | :pile | :ground | :weft
        or towel.get(measure) == typed.get(measure)
    }
}

// The towel with each border cell that's past a limit brought back to that limit.
pub fn within_dobby_limits(job: Job) -> Towel {
  claim is_dobby_brought_back(job.loom, job.towel, result)
  claim result
    == Towel { ..job.towel, border_weft: result.border_weft, border_picks: result.border_picks }

  var towel = job.towel
  if edit towel.border_picks is some(picks) {
    (least, most) = job.loom.dobby_limits(:border_picks, job.towel)
    picks = min(max(picks, least), most)
  }

  if edit towel.border_weft is some(yarn) {
    (least, most) = job.loom.dobby_limits(:border_weft, job.towel)
    yarn.count = min(min(max(yarn.count, least), most), Measure.weft.high)
  }

  towel
}

// The same, with each setting brought back too.
pub fn within_limits(job: Job) -> Towel {
  claim is_brought_back(job.loom, job.towel, result)

  var towel = within_dobby_limits(job)
  for measure in settings {
    (least, most) = job.loom.limits(measure, towel)
    steps = min(max(towel.get(measure), least), most)
    towel = towel.having(measure, steps.clamp(measure.low, measure.high))
  }

  towel
}

// The typed settings that are past a limit.
pub fn past_limits(job: Job) -> List<Measure> {
  claim every measure: Measure {
    result.has(measure)
      == (job.loom.is_past_limit(measure, job.towel) and job.open != :measure(measure))
  }

  settings.filter(
    measure => job.open != :measure(measure) and not job.loom.allows(measure, job.towel)
  )
}

pub fn past_dobby_limits(job: Job) -> List<Dobby> {
  claim every dobby: Dobby {
    result.has(dobby) == job.loom.is_past_dobby_limit(dobby, job.towel)
  }

  Dobby.all.filter(dobby => not job.loom.allows_dobby(dobby, job.towel))
}
