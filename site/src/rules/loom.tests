import ./helpers { test_loom }
import ./towel { bath_towel }

fn across_on(reed: Reed) -> Int? {
  Loom { ..test_loom, reed }.lay_out(bath_towel, Allowances {})?.across
}

// A bath towel takes 83.6 cm of reed, each lane 1 cm and each selvage 2 cm.
test "a layout may fill the reed to the millimeter, and no further" {
  expect across_on(256.8) == 3 and across_on(256.7) == 2
  expect across_on(87.6) == 1 and across_on(87.5) is none
}

test "the towels are in the middle of the reed, a lane apart" {
  layout = test_loom.lay_out(bath_towel, Allowances {}) else panic("three fit")
  expect layout.used() == 2568
  expect [0, 1, 2].map(index => layout.left_of(index)) == [36, 882, 1728]
}

test "a fault names what's wrong" {
  mill = Allowances {}
  expect test_loom.fault(bath_towel, mill) is none
  expect test_loom.fault(Towel { ..bath_towel, picks: 23 }, mill) == :outside(:measure(:picks))
  expect test_loom.fault(Towel { ..bath_towel, length: 60, border: 30 }, mill) == :no_terry
  expect test_loom.fault(Towel { ..bath_towel, width: 250 }, mill) == :too_wide
  expect test_loom.fault(Towel { ..bath_towel, pile: Yarn { count: 30 } }, mill)
    == :outside(:measure(:pile))
  expect test_loom.fault(Towel { ..bath_towel, pile: Yarn { count: 30, plies: 2 } }, mill) is none
}
