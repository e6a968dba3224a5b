// The arithmetic of rounding that the claims of `Run.grams` rest on.
part of run

// `exact` is a row's weight in milligrams, times `scale`.
proof fn rounding_up_is_enough(
  rows: Int,
  row: Int,
  exact: Int,
  scale: Int,
  with_waste: Int,
  woven: Int,
  grams: Int,
) {
  require rows >= 0, scale > 0, with_waste >= 1000, row * scale >= exact
  require woven * 1000 >= rows * row, grams * 1000 >= woven * with_waste
  claim grams * 1_000_000 * scale >= rows * exact * with_waste

  prove rows * row * scale >= rows * exact
  prove woven * 1000 * scale >= rows * row * scale
  prove woven * 1000 * scale * with_waste >= rows * exact * with_waste
  prove grams * 1000 * scale >= woven * with_waste * scale
}

proof fn rounding_up_adds_little(
  rows: Int,
  row: Int,
  exact: Int,
  scale: Int,
  with_waste: Int,
  woven: Int,
  grams: Int,
) {
  require rows >= 0, scale > 0, 1000 <= with_waste <= 1300, (10 * row - 16) * scale <= 10 * exact
  require woven * 1000 < rows * row + 1000, grams * 1000 < woven * with_waste + 1000
  claim (grams - 4 - rows / 400) * 1_000_000 * scale < rows * exact * with_waste

  spec least = rows * (10 * row - 16)
  prove woven * 10_000 * with_waste <= (least + 16 * rows + 10_000) * with_waste
  prove (16 * rows + 10_000) * with_waste <= (16 * rows + 10_000) * 1300
  prove (grams - 4 - rows / 400) * 10_000_000 < least * with_waste
  prove (grams - 4 - rows / 400) * 10_000_000 * scale < least * with_waste * scale
  prove least * scale <= rows * 10 * exact
  prove least * scale * with_waste <= rows * 10 * exact * with_waste
}

// A length that's enough for several towels weighs as much as they do.
proof fn longer_is_heavier(yarn: Yarn, towels: Int, each: Int, together: Int) {
  require towels >= 1, 0 <= each, towels * each <= together <= 1_000_000_000_000
  claim towels * milligrams_of(yarn, each) <= milligrams_of(yarn, together)

  spec (one, all) = (milligrams_of(yarn, each), milligrams_of(yarn, together))
  prove towels * one * yarn.count * 1_000_000 <= towels * each * 590_541 * yarn.plies
  prove towels * each * yarn.plies <= together * yarn.plies
  prove towels * one * yarn.count < (all + 1) * yarn.count
}
