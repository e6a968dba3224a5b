import ./towel { bath_towel }

// These figures were worked out by hand.
test "a bath towel's threads allow for its hems, its washing and the loom's draw-in" {
  // 73 cm / 0.92 / 0.95 is 83.52 cm of reed, and 130 cm / 0.94 is 138.3 cm of terry.
  expected = Weave {
    ground_ends: 1003,
    pile_ends: 962,
    loop_rows: 830,
    flat_picks: 288,
    picks_per_border: 0,
  }

  expect weave(bath_towel, Allowances {}) == expected
  expect reed_width(bath_towel, Allowances {}) == 836
  expect pile_ratio(bath_towel) == 700
}

test "a bath towel's weight is that of its three yarns, less its losses" {
  found = masses(bath_towel, Allowances {})
  expect [found.pile, found.ground, found.weft].map(mass => mass / 100) == [3495, 987, 979]
  expect [found.greige, found.washed, found.finished].map(mass => mass / 100) == [5461, 5079, 5028]
}

const dobby_towel = Towel {
  ..bath_towel,
  border_weft: Yarn { count: 20, plies: 2 },
  border_picks: 50,
}

// 5 cm / 0.94 is 5.32 cm, for one border and for the two hems alike.
test "a dobby border has its own picks, and the flat picks cover only the hems" {
  threads = weave(dobby_towel, Allowances {})
  expect threads == Weave {
    ground_ends: 1003,
    pile_ends: 962,
    loop_rows: 830,
    flat_picks: 96,
    picks_per_border: 266,
  }

  // That's 2,586 picks at 18 to the centimeter, and 532 at 50.
  expect threads.greige_length(dobby_towel) == 1_436_666 + 106_400
  found = masses(dobby_towel, Allowances {})
  expect [found.weft, found.border_weft].map(mass => (mass + 50) / 100) == [912, 263]
}

test "a border of 0 cm weighs the same, whatever its weft and picks" (
  towel: Towel,
  mill: Allowances,
) {
  bare = Towel { ..towel, border: 0 }
  expect masses(bare, mill) == masses(Towel { ..bare, border_weft: none, border_picks: none }, mill)
}

test "840 yards of Ne 1 weigh a pound" {
  expect milligrams_of(Yarn { count: 4, plies: 4 }, 768_096) == 453_592
}

// The textbook's formula, in meters and grams, with no whole threads. `slack` adds that many
// threads to each count.
fn textbook_grams(towel: Towel, mill: Allowances, slack: F64) -> F64 {
  across = F64(towel.ends) * 100.0 / (1.0 - share(mill.draw_in.units))
    / (1.0 - share(towel.width_shrinkage.units))
  along = F64(towel.picks) * 100.0 / (1.0 - share(towel.length_shrinkage.units))
  (width, length) = (share(towel.width.units), share(towel.length.units))
  ground_ends = (width + 2.0 * share(towel.side_hem.units)) * across + slack
  pile_ends = width * across + slack
  terry = max(0.0, length - 2.0 * share(towel.border.units))
  loops = terry * along / 3.0 + slack

  // Unless both of its cells are at "same", each border is woven by itself.
  is_apart = (towel.border_weft, towel.border_picks) != (none, none)
  per_cm = F64(towel.border_picks else towel.picks)
  in_border =
    share(towel.border.units) / (1.0 - share(towel.length_shrinkage.units)) * 100.0 * per_cm
  border_picks = if is_apart { 2.0 * (in_border + slack) } else { 0.0 }
  picks = ((if is_apart { terry } else { length }) + 2.0 * share(towel.end_hem.units)) * along
    + 4.0 * slack
  cloth = (picks / F64(towel.picks) + border_picks / per_cm) / 100.0
  pile = pile_ends * (cloth + loops * 2.0 * F64(towel.loop_height.units) / 100_000.0)
  ground = ground_ends * cloth * (1.0 + share(mill.take_up.units))
  weft = picks * ground_ends / F64(towel.ends) / 100.0
  border = border_picks * ground_ends / F64(towel.ends) / 100.0
  greige = grams(towel.pile, pile)
    + grams(towel.ground, ground)
    + grams(towel.weft, weft)
    + grams(towel.border_weft else towel.weft, border)
  greige * (1.0 - share(towel.washing_loss.units)) * (1.0 - share(towel.hemming_loss.units))
}

fn share(thousandths: Int) -> F64 { F64(thousandths) / 1000.0 }

fn grams(yarn: Yarn, meters: F64) -> F64 {
  meters / 0.9144 / 840.0 / F64(yarn.count) * F64(yarn.plies) * 453.59237
}

test "the weight is the textbook's, but for whole threads" (towel: Towel, mill: Allowances) {
  found = F64(masses(towel, mill).finished) / 1000.0

  // Lengths are cut to whole micrometers, and weights to whole milligrams.
  expect found >= textbook_grams(towel, mill, 0.0) * 0.9999 - 0.01
  expect found <= textbook_grams(towel, mill, 1.0) * 1.0001
}
