import ./helpers { asking }
import ./towel { bath_towel }

test "every setting that's past a limit is brought back, from either side" {
  typed = Towel { ..bath_towel, picks: 30, ends: 5, pile: Yarn { count: 60, plies: 2 } }
  expect within_limits(asking(typed, 500))
    == Towel { ..bath_towel, picks: 22, ends: 10, pile: Yarn { count: 48, plies: 2 } }
}
