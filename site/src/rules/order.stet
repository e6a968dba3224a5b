// The yarn that's needed for all of the runs together.
import ./plan { Plan }
import ./run { Run, runs_of }
import ./sheet { Sheet }
import ./towel { Role, Yarn }
import ./weave { masses, weave }

part proofs/order

// Pakistan's spinners sell yarn in bags of 100 lb.
const grams_per_bag = 45_359

// Yarn for the pile is spun softer than yarn for the ground, so each role is ordered apart.
pub data Line { role: Role, yarn: Yarn, grams: Int } where grams >= 0

pub fn Line.is_for(self, run: Run) -> Bool { run.yarn(@role) == @yarn }

// The line as it's shown, in tenths of a kilogram.
pub fn Line.tenths(self) -> Int {
  claim (result - 1) * 100 < @grams <= result * 100

  @grams.ceil_div(100)
}

pub fn Line.bags(self) -> Int {
  claim (result - 1) * 45_359 < @grams <= result * 45_359

  @grams.ceil_div(grams_per_bag)
}

// The order for one role, with a line for each yarn.
pub fn lines_for(role: Role, runs: [Run]) -> List<Line> {
  // Every run's yarn is on exactly one line, and each line is the sum of its runs.
  claim every run in runs {
    run.yarn(role) is none or any line in result { run.yarn(role) == line.yarn }
  }

  claim every i, line in result {
    every j in 0..i { result[j].yarn != line.yarn }
  }

  // No line is for a yarn that no run uses.
  claim every line in result {
    any run in runs { run.yarn(role) == line.yarn }
  }

  claim every line in result {
    line.role == role
      and line.grams == runs.filter(run => run.yarn(role) == line.yarn).sum(run => run.grams(role))
  }

  var lines = List<Line>()
  for first in runs {
    invariant every line in lines {
      line.role == role
        and line.grams
          == runs.filter(run => run.yarn(role) == line.yarn).sum(run => run.grams(role))
    }

    yarn = first.yarn(role) else continue
    if lines.any(line => line.yarn == yarn) { continue }
    grams = runs.filter(run => run.yarn(role) == yarn).sum(run => run.grams(role))

    // No line is ever below 0, so its type's test can't fail.
    prove grams >= 0
    lines.push(Line { role, yarn, grams })
  }

  lines
}

pub fn yarn_order(runs: [Run]) -> List<Line> {
  // Each of a run's yarns is on exactly one line.
  claim every run in runs {
    every role: Role {
      run.yarn(role) is none
        or any line in result { line.role == role and run.yarn(role) == line.yarn }
    }
  }

  claim every i, line in result {
    every j in 0..i { result[j].role != line.role or result[j].yarn != line.yarn }
  }

  // Each line is for a yarn that some run uses, and is the sum of those runs.
  claim every line in result {
    (any run in runs { run.yarn(line.role) == line.yarn })
      and line.grams
        == runs.filter(run => run.yarn(line.role) == line.yarn).sum(run => run.grams(line.role))
  }

  order = Role.all.flat_map(role => lines_for(role, runs))

  // Spelling out the four uses keeps the proof quick.
  prove order
    == lines_for(:pile, runs)
      + lines_for(:ground, runs)
      + lines_for(:weft, runs)
      + lines_for(:border_weft, runs)
  order
}

// The milligrams of this yarn that are in the towels that a plan's buyer asked for.
spec fn promised(plan: Plan, role: Role, yarn: Yarn) -> Int {
  :made(towel) = plan.outcome else return 0
  if towel.yarn(role) != yarn { return 0 }
  plan.style.quantity * masses(towel, plan.job.mill).of(role)
}

// From the sheet to the order, by the calls that the page makes: no accepted style is left without
// a yarn, and no line is less than all of its styles' towels hold.
pub proof fn no_buyer_is_left_short(sheet: Sheet) {
  spec plans = sheet.plans()
  spec order = yarn_order(runs_of(plans))
  claim every plan in plans {
    every role: Role {
      if plan.outcome is :made(towel)
          and (role != :border_weft or weave(towel, plan.job.mill).picks_per_border > 0) {
        any line in order { line.role == role and line.yarn == towel.yarn(role) }
      }
    }
  } by {
    if plan.outcome is :made(_) { accepted_has_a_run(plans, plan) }
  }

  claim every line in order {
    line.grams * 1000 >= plans.sum(plan => promised(plan, line.role, line.yarn))
  } by {
    runs_cover_plans(plans, line.role, line.yarn)
  }
}
