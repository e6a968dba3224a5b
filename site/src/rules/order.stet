// The yarn to buy for all of the runs together.
import ./run { Run }
import ./towel { Role, Yarn }

// Pakistan's spinners sell yarn in bags of 100 lb.
const grams_per_bag = 45_359

// Yarn for the pile is spun softer than yarn for the ground, so each role is ordered apart.
pub data Line { role: Role, yarn: Yarn, grams: Int }

pub fn Line.is_for(self, run: Run) -> Bool { run.towel.yarn(@role) == @yarn }

pub fn Line.bags(self) -> Int {
  claim (result - 1) * 45_359 < @grams <= result * 45_359

  @grams.ceil_div(grams_per_bag)
}

// The order for one role, with a line for each yarn.
pub fn lines_for(role: Role, runs: [Run]) -> List<Line> {
  // Every run's yarn is on exactly one line, and each line is the sum of its runs.
  claim every run in runs {
    any line in result { line.yarn == run.towel.yarn(role) }
  }

  claim every i, line in result {
    every j in 0..i { result[j].yarn != line.yarn }
  }

  claim every line in result {
    line.role == role
      and line.grams
        == runs.filter(run => run.towel.yarn(role) == line.yarn).sum(run => run.grams(role))
  }

  var lines = List<Line>()
  for first in runs {
    invariant every line in lines {
      line.role == role
        and line.grams
          == runs.filter(run => run.towel.yarn(role) == line.yarn).sum(run => run.grams(role))
    }

    yarn = first.towel.yarn(role)
    if lines.any(line => line.yarn == yarn) { continue }
    grams = runs.filter(run => run.towel.yarn(role) == yarn).sum(run => run.grams(role))
    lines.push(Line { role, yarn, grams })
  }

  lines
}

pub fn yarn_order(runs: [Run]) -> List<Line> { Role.all.flat_map(role => lines_for(role, runs)) }
