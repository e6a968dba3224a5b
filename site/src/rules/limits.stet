// Finds the cells that have been typed past their loom's limits, and brings them back.
import ./loom { Loom, limited_cells }
import ./solver { Job }
import ./towel { Measure, Role, Towel, TowelCell, Yarn }

must not panic

spec fn nearest_in(value: Int, least: Int, most: Int) -> Int {
  if value < least { least } else if value > most { most } else { value }
}

// No yarn has a count above 100, even where a loom would need one for that many plies.
spec fn nearest_count(loom: Loom, yarn: Yarn) -> Int {
  min(nearest_in(yarn.count, loom.coarsest * yarn.plies, loom.finest * yarn.plies), 100)
}

// Whether each border cell that was past a limit is now at that limit. The other is as it was
// typed.
pub spec fn is_dobby_brought_back(loom: Loom, typed: Towel, towel: Towel) -> Bool {
  (match typed.border_picks {
    some(was) => towel.border_picks is some(now)
      and now == nearest_in(was, loom.fewest_picks, loom.most_border_picks)
    none => towel.border_picks is none
  })
    and match typed.border_weft {
      some(was) => towel.border_weft is some(now)
        and now.count == nearest_count(loom, was)
        and now.plies == was.plies
      none => towel.border_weft is none
    }
}

// Whether each cell that was past a limit is now at that limit, and all else is as it was typed.
spec fn is_brought_back(loom: Loom, typed: Towel, towel: Towel) -> Bool {
  towel.loop_height.units
      == nearest_in(typed.loop_height.units, loom.lowest_loop.units, loom.highest_loop.units)
    and towel.picks == nearest_in(typed.picks, loom.fewest_picks, loom.most_picks)
    and towel.ends == nearest_in(typed.ends, loom.fewest_ends, loom.most_ends)
    and (every role: Role {
      towel.yarn(role).count == nearest_count(loom, typed.yarn(role))
        and towel.yarn(role).plies == typed.yarn(role).plies
    })
    and is_dobby_brought_back(loom, typed, towel)
    and every measure: Measure {
      measure is :loop_height | :picks | :ends | :pile | :ground | :weft
        or towel.get(measure) == typed.get(measure)
    }
}

// The typed cells that are past a limit.
pub fn past_limits(job: Job) -> List<TowelCell> {
  claim every cell: TowelCell { result.has(cell) == job.is_typed_past_limit(cell) }

  limited_cells.filter(cell => not job.solves_for(cell) and not job.loom.allows(cell, job.towel))
}

// The towel with each cell that's past a limit brought back to that limit.
pub fn within_limits(job: Job) -> Towel {
  claim is_brought_back(job.loom, job.towel, result)

  var towel = job.towel
  for cell in limited_cells { towel = brought_back(job.loom, towel, cell) }

  towel
}

fn brought_back(loom: Loom, towel: Towel, cell: TowelCell) -> Towel {
  typed = towel.steps_in(cell) else return towel
  (least, most) = loom.limits(cell, towel)
  steps = min(max(typed, least), most)
  match cell {
    :measure(measure) => towel.having(measure, steps.clamp(measure.low, measure.high))
    :dobby(:border_picks) => Towel { ..towel, border_picks: steps }
    :dobby(:border_weft) => {
      yarn = Yarn { ..towel.yarn(:border_weft), count: min(steps, Measure.weft.high) }
      Towel { ..towel, border_weft: yarn }
    }
  }
}
