// What's woven along one towel that has a dobby border, from its first pick to its last.
import ./allowances { Allowances }
import ./towel { Role, Towel }
import ./weave { weave }

must not panic

pub table Part | label: Str | role: Role {
  hem          | "Hem"      | :weft
  border       | "Border"   | :border_weft
  terry        | "Terry"    | :weft
}

// The length is off the loom, in micrometers.
pub data Band { part: Part, picks: Int, length: Int }

pub fn bands(towel: Towel, mill: Allowances) -> [Band; 5] {
  spec threads = weave(towel, mill)

  // Each pick is in one band, and has the yarn that it's weighed and ordered as.
  claim result.sum(band => if band.part.role == :weft { band.picks } else { 0 })
    == threads.weft_picks()
  claim result.sum(band => if band.part.role == :border_weft { band.picks } else { 0 })
    == threads.border_weft_picks()

  // An odd flat pick goes in the first hem.
  claim 0 <= result[0].picks - result[4].picks <= 1

  counts = weave(towel, mill)
  border = band_of(:border, counts.picks_per_border, towel)
  [
    band_of(:hem, counts.flat_picks.ceil_div(2), towel),
    border,
    band_of(:terry, counts.terry_picks(), towel),
    border,
    band_of(:hem, counts.flat_picks / 2, towel),
  ]
}

fn band_of(part: Part, picks: Int, towel: Towel) -> Band {
  require 0 <= picks <= 180_000

  density = if part == :border { towel.border_density() } else { towel.picks }
  Band { part, picks, length: picks * 10_000 / density }
}

test "the bands add up to the length off the loom" (towel: Towel, mill: Allowances) {
  // Each band is rounded down to a micrometer by itself.
  found = bands(towel, mill).sum(band => band.length)
  expect 0 <= weave(towel, mill).greige_length(towel) - found <= 3
}
