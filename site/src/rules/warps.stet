// Finds the styles that can share their lengthwise threads.
import ./run { Run }
import ./towel { Density, Yarn }

// The lengthwise threads. Styles that agree in these can be warped and sized as one lot, whatever
// their weft, picks, loop height and length.
pub data Warp { pile: Yarn, ground: Yarn, ends: Density }

pub fn warp_of(run: Run) -> Warp {
  Warp { pile: run.towel.pile, ground: run.towel.ground, ends: run.towel.ends }
}

// Each warp that two or more of the runs have, in the order that they first appear.
pub fn shared_warps(runs: [Run]) -> List<Warp> {
  claim every warp: Warp {
    result.has(warp) == (runs.count(run => warp_of(run) == warp) > 1)
  }

  claim every i, warp in result {
    every j in 0..i { result[j] != warp }
  }

  var shared = List<Warp>()
  for first in runs {
    warp = warp_of(first)
    if not shared.has(warp) and runs.count(run => warp_of(run) == warp) > 1 { shared.push(warp) }
  }

  shared
}

// Which of the shared warps a run is marked with.
pub fn mark(run: Run, shared: [Warp]) -> Size? { shared.find(warp_of(run)) }

// Two styles have the same mark exactly when they have the same lengthwise threads.
pub proof fn marks_are_right(runs: [Run], i: Int, j: Int) {
  require 0 <= i < j < runs.size

  spec shared = shared_warps(runs)
  spec (a, b) = (runs[i].towel, runs[j].towel)
  claim (mark(runs[i], shared) is not none and mark(runs[i], shared) == mark(runs[j], shared))
    == (a.pile == b.pile and a.ground == b.ground and a.ends == b.ends)
}

// Whether one run can follow another off the very same beams, with no thread drawn in afresh.
pub fn have_same_beams(a: Run, b: Run) -> Bool {
  warp_of(a) == warp_of(b)
    and a.loom == b.loom
    and a.layout.across == b.layout.across
    and a.pile_ends() == b.pile_ends()
    and a.ground_ends() == b.ground_ends()
}
