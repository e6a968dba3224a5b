// The arithmetic of rounding that the claims of `Run.grams` rest on.
part of run

// `exact` is a row's weight in milligrams, times `scale`.
proof fn rounding_up_is_enough(
  rows: Int,
  row: Int,
  exact: Int,
  scale: Int,
  with_waste: Int,
  woven: Int,
  grams: Int,
) {
  require rows >= 0, scale > 0, with_waste >= 1000, row * scale >= exact
  require woven * 1000 >= rows * row, grams * 1000 >= woven * with_waste
  claim grams * 1_000_000 * scale >= rows * exact * with_waste

  prove woven * 1000 * scale * with_waste >= rows * exact * with_waste
}

proof fn rounding_up_adds_little(
  rows: Int,
  row: Int,
  exact: Int,
  scale: Int,
  with_waste: Int,
  woven: Int,
  grams: Int,
) {
  require rows >= 0, scale > 0, 1000 <= with_waste <= 1300, (10 * row - 16) * scale <= 10 * exact
  require woven * 1000 < rows * row + 1000, grams * 1000 < woven * with_waste + 1000
  claim (grams - 4 - rows / 400) * 1_000_000 * scale < rows * exact * with_waste

  spec least = rows * (10 * row - 16)
  prove (grams - 4 - rows / 400) * 10_000_000 * scale < least * with_waste * scale
}

// A length that's enough for several towels weighs as much as they do.
proof fn longer_is_heavier(yarn: Yarn, towels: Int, each: Int, together: Int) {
  require towels >= 1, 0 <= each, towels * each <= together <= 1_000_000_000_000
  claim towels * milligrams_of(yarn, each) <= milligrams_of(yarn, together)

  spec (one, all) = (milligrams_of(yarn, each), milligrams_of(yarn, together))
  prove towels * one * yarn.count * 1_000_000 <= towels * each * 590_541 * yarn.plies
}

proof fn row_holds_its_towels(run: Run, role: Role) {
  spec (across, each) = (run.layout.across, yarn_in_towel(run.towel, run.mill, role))
  claim across * each * 1000 <= run.yarn_in_row(role)

  threads = weave(run.towel, run.mill)
  match role {
    :pile => shares_fit(across, each, threads.pile_ends, threads.pile_thread(run.towel), 0)
    :ground => {
      selvage_ends = 2 * (run.layout.selvage * run.towel.ends / 10)
      thread = threads.ground_thread(run.towel, run.mill)

      // The ground has the selvages to spare.
      shares_fit(across, each, threads.ground_ends, thread, selvage_ends)
    }
    :weft | :border_weft => {
      width = run.layout.towel_width
      picks = if role == :weft { threads.weft_picks() } else { threads.border_weft_picks() }
      prove picks * threads.ground_ends * 10 <= picks * width * run.towel.ends

      // So a towel's yarn is no longer than its picks across its room in the reed.
      prove each <= picks * width
      spare = (across - 1) * run.layout.lane + 2 * run.layout.selvage

      // The weft has the lanes and the selvages to spare.
      shares_fit(across, each, width, picks * 1000, spare)
    }
  }
}

// A row has each towel's `share` of the threads, and some to spare.
proof fn shares_fit(across: Int, each: Int, share: Int, length: Int, spare: Int) {
  require across >= 1, length >= 0, spare >= 0, each * 1000 <= share * length
  claim across * each * 1000 <= (across * share + spare) * length
}
