import ./towel { bath_towel }

// These figures were worked out by hand.
test "a bath towel's threads allow for its hems, its washing and the loom's draw-in" {
  // 73 cm / 0.92 / 0.95 is 83.52 cm of reed, and 130 cm / 0.94 is 138.3 cm of terry.
  expected = Weave { ground_ends: 1003, pile_ends: 962, loop_rows: 830, flat_picks: 288 }
  expect weave(bath_towel, Allowances {}) == expected
  expect reed_width(bath_towel, Allowances {}) == 836
  expect pile_ratio(bath_towel) == 700
}

test "a bath towel's weight is that of its three yarns, less its losses" {
  found = masses(bath_towel, Allowances {})
  expect [found.pile, found.ground, found.weft].map(mass => mass / 100) == [3495, 987, 979]
  expect [found.greige, found.washed, found.finished].map(mass => mass / 100) == [5461, 5079, 5028]
}

test "840 yards of Ne 1 weigh a pound" {
  expect milligrams_of(Yarn { count: 4, plies: 4 }, 768_096) == 453_592
}

// The textbook's formula, in meters and grams, with no whole threads. `slack` adds that many
// threads to each count.
fn textbook_grams(towel: Towel, mill: Allowances, slack: F64) -> F64 {
  across = F64(towel.ends) * 100.0 / (1.0 - share(mill.draw_in.units))
    / (1.0 - share(towel.width_shrinkage.units))
  along = F64(towel.picks) * 100.0 / (1.0 - share(towel.length_shrinkage.units))
  (width, length) = (share(towel.width.units), share(towel.length.units))
  ground_ends = (width + 2.0 * share(towel.side_hem.units)) * across + slack
  pile_ends = width * across + slack
  picks = (length + 2.0 * share(towel.end_hem.units)) * along + 4.0 * slack
  loops = max(0.0, length - 2.0 * share(towel.border.units)) * along / 3.0 + slack
  cloth = picks / F64(towel.picks) / 100.0
  pile = pile_ends * (cloth + loops * 2.0 * F64(towel.loop_height.units) / 100_000.0)
  ground = ground_ends * cloth * (1.0 + share(mill.take_up.units))
  weft = picks * ground_ends / F64(towel.ends) / 100.0
  greige = grams(towel.pile, pile) + grams(towel.ground, ground) + grams(towel.weft, weft)
  greige * (1.0 - share(towel.washing_loss.units)) * (1.0 - share(towel.hemming_loss.units))
}

fn share(thousandths: Int) -> F64 { F64(thousandths) / 1000.0 }

fn grams(yarn: Yarn, meters: F64) -> F64 {
  meters / 0.9144 / 840.0 / F64(yarn.count) * F64(yarn.plies) * 453.59237
}

test "the weight is the textbook's, but for whole threads" (towel: Towel, mill: Allowances) {
  found = F64(masses(towel, mill).finished) / 1000.0

  // Lengths are cut to whole micrometers, and weights to whole milligrams.
  expect found >= textbook_grams(towel, mill, 0.0) * 0.9999 - 0.01
  expect found <= textbook_grams(towel, mill, 1.0) * 1.0001
}
