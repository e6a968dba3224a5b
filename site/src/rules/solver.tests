import ./helpers { test_loom }
import ./towel { Yarn, bath_towel }
import ./weight { Steps, Unit }

fn job(open: Open, steps: Steps, unit: Unit = :gsm) -> Job {
  target = Weight { steps, unit }
  Job { towel: bath_towel, target, open, loom: test_loom, mill: Allowances {} }
}

// By hand, the bath towel weighs 502.8 g with 5 mm loops, and each millimeter more adds 54.3 g.
test "the loop height reaches the weight, in whichever unit it's asked" {
  expected = Outcome.made(Towel { ..bath_towel, loop_height: 4.76 })
  expect job(:measure(:loop_height), 500).solve() == expected
  expect job(:measure(:loop_height), 4900, unit: :grams).solve() == expected
  expect job(:measure(:loop_height), 1296, unit: :pounds).solve() == expected
}

// Loops of 3 to 7 mm give 402 to 624 gsm.
test "a target past a limit is refused with the nearest, however close it is" {
  highest = Towel { ..bath_towel, loop_height: 7 }
  lowest = Towel { ..bath_towel, loop_height: 3 }
  expect job(:measure(:loop_height), 624).solve() == :made(highest)
  expect job(:measure(:loop_height), 625).solve() == :missed(:too_heavy, highest)
  expect job(:measure(:loop_height), 402).solve() == :made(lowest)
  expect job(:measure(:loop_height), 401).solve() == :missed(:too_light, lowest)
}

// 18 picks give 513 gsm, and 19 give 534.
test "whole picks come as near as they can, and the tolerance judges that" {
  nearest = Towel { ..bath_towel, picks: 19 }
  loose = job(:measure(:picks), 525)
  expect loose.solve() == :made(nearest)
  expect Job { ..loose, mill: Allowances { tolerance: 1 } }.solve() == :missed(:off_target, nearest)
}

test "a thinner yarn makes a lighter towel" {
  expect job(:measure(:pile), 447).solve()
    == :made(Towel { ..bath_towel, pile: Yarn { count: 20 } })
}

test "an open width stops where the reed does" {
  :missed(:too_heavy, nearest) = job(:measure(:width), 30_000, unit: :grams).solve()
    else panic("no towel on this loom weighs 3 kg")

  // 256 cm of reed comes to 223.7 cm after drawing in and washing, and the hems take 3.
  expect nearest.width == 220.7
}

test "with the weight open any target will do, and with nothing open the row is checked" {
  expect job(:weight, 9000).solve() == :made(bath_towel)
  expect job(:nothing, 500).solve() == :made(bath_towel)
  expect job(:nothing, 490).solve() == :missed(:off_target, bath_towel)
}

test "the open cell's old value is never blamed" {
  towel = Towel { ..bath_towel, loop_height: 14, picks: 30 }
  expect Job { ..job(:measure(:loop_height), 500), towel }.solve()
    == :blocked(:outside(:measure(:picks)))
}

test "a towel's own weight leads back to it" (measure: Measure, unit: Unit) {
  steps = shown_weight(bath_towel, unit, Allowances {})
  asked = job(:measure(measure), Steps.of(steps) else panic("it's an ordinary weight"), unit: unit)
  if measure is :width | :length and unit == :gsm {
    expect asked.solve() == :size_from_gsm
    return
  }

  :made(found) = asked.solve() else panic("the towel itself is an answer")
  expect asked.weight_of(found) == steps
}

// Losses of 7% and 7.1% give 92.75 g and 92.65 g, which are shown as 92.8 and 92.7.
test "of two towels that are equally near, it takes the one that's shown as the target" {
  towel = Towel { ..bath_towel, width: 38.4, length: 50, loop_height: 4.7 }
  asked = job(:measure(:washing_loss), 927, unit: :grams)
  expect Job { ..asked, towel, mill: Allowances { tolerance: 0 } }.solve()
    == :made(Towel { ..towel, washing_loss: 7.1 })
}

// In exact fractions, this mill's loops of 3 to 7 mm give 569.7 to 924.1 gsm.
test "closing the open cell doesn't let the tolerance excuse a target past every limit" {
  loom = Loom {
    ..test_loom,
    fewest_picks: 18,
    most_picks: 18,
    fewest_ends: 12,
    most_ends: 12,
    coarsest: 10,
    finest: 10,
  }

  coarse = Towel { ..bath_towel, pile: Yarn { count: 10 }, weft: Yarn { count: 10 } }
  (highest, lowest) = (Towel { ..coarse, loop_height: 7 }, Towel { ..coarse, loop_height: 3 })
  expect Job { ..job(:nothing, 940), loom, towel: highest }.solve() == :missed(:too_heavy, highest)
  expect Job { ..job(:nothing, 560), loom, towel: lowest }.solve() == :missed(:too_light, lowest)
  expect Job { ..job(:nothing, 924), loom, towel: highest }.solve() == :made(highest)

  // Another pick would pass 940 gsm, so it's only whole threads that miss it.
  roomier = Loom { ..loom, most_picks: 19 }
  expect Job { ..job(:nothing, 940), loom: roomier, towel: highest }.solve() == :made(highest)
}
