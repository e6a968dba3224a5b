import ./allowances { Allowances }
import ./helpers { test_loom }
import ./solver { Open }
import ./towel { bath_towel }
import ./weight { Steps, Weight }

fn asking(towel: Towel, gsm: Steps, open: Open = :measure(:loop_height)) -> Job {
  Job {
    towel,
    target: Weight { steps: gsm, unit: :gsm },
    open,
    loom: test_loom,
    mill: Allowances {},
  }
}

test "every setting that's past a limit is brought back, from either side" {
  typed = Towel { ..bath_towel, picks: 30, ends: 5, pile: Yarn { count: 60, plies: 2 } }
  expect within_limits(asking(typed, 500))
    == Towel { ..bath_towel, picks: 22, ends: 10, pile: Yarn { count: 48, plies: 2 } }
}

test "the open cell is solved again, and stops at its own limit" {
  typed = Towel { ..bath_towel, picks: 30 }
  expect nearest_within_limits(asking(typed, 900), :picks)
    == Towel { ..bath_towel, picks: 22, loop_height: 7 }
  expect nearest_within_limits(asking(typed, 900, open: :nothing), :picks)
    == Towel { ..bath_towel, picks: 22 }
}

test "there's no nearest towel if it's too wide as well, or if no count suits its plies" {
  expect nearest_within_limits(asking(Towel { ..bath_towel, picks: 30, width: 250 }, 500), :picks)
    is none
  fine_only = Loom { ..test_loom, coarsest: 30, finest: 40 }
  four_ply = asking(Towel { ..bath_towel, pile: Yarn { count: 100, plies: 4 } }, 500)
  expect nearest_within_limits(Job { ..four_ply, loom: fine_only }, :pile) is none
}
