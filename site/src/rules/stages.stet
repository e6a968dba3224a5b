// Follows one towel forward from the reed to the carton, starting from its whole threads.
import ./allowances { Allowances, whole }
import ./towel { Towel }
import ./weave { masses, weave }

must not panic

pub table Step | label: Str {
  reed         | "In the reed"
  greige       | "Off the loom"
  washed       | "Washed"
  hemmed       | "Hemmed"
}

// Sizes are in micrometers, and the weight is in milligrams.
pub data Stage { key step: Step, width: Int, length: Int, weight: Int }

pub fn stages(towel: Towel, mill: Allowances) -> List<Stage> {
  (threads, mass) = (weave(towel, mill), masses(towel, mill))
  reed = Stage {
    step: :reed,
    width: threads.ground_ends * 10_000 / towel.ends,
    length: threads.ground_thread(towel, mill),
    weight: mass.greige,
  }

  greige = Stage {
    step: :greige,
    width: reed.width * (whole - mill.draw_in.units) / whole,
    length: threads.greige_length(towel),
    weight: mass.greige,
  }

  washed = Stage {
    step: :washed,
    width: greige.width * (whole - towel.width_shrinkage.units) / whole,
    length: greige.length * (whole - towel.length_shrinkage.units) / whole,
    weight: mass.washed,
  }

  hemmed = Stage {
    step: :hemmed,
    width: washed.width - 2000 * towel.side_hem.units,
    length: washed.length - 2000 * towel.end_hem.units,
    weight: mass.finished,
  }

  [reed, greige, washed, hemmed]
}

test "the last stage is the size that the buyer asked for" (towel: Towel, mill: Allowances) {
  hemmed = stages(towel, mill)[3]

  // Each of three divisions can drop a micrometer. At 5 to the centimeter, a thread is 2 mm.
  expect -3 <= hemmed.width - towel.width.units * 1000 < 2000
  if towel.is_dobby() {
    // Each border is rounded by itself, and is woven whole even if the two leave no terry.
    length = max(towel.length.units, 2 * towel.border.units)
    expect -4 <= hemmed.length - length * 1000 < 6 * 2000
  } else {
    expect -3 <= hemmed.length - towel.length.units * 1000 < 4 * 2000
  }
}
