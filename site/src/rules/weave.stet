// Works back from a finished towel to the threads on the loom, and forward again to its weight.
// It's all in whole numbers, so that a claim about rounding means what it says.
import ./allowances { Allowances, whole }
import ./towel { BorderDensity, Role, Towel, Yarn }

must not panic

// Terry is woven in threes: each third pick pushes up a row of loops.
pub const picks_per_loop = 3

// A meter of Ne 1 yarn weighs this many micrograms, since 840 yards of it weigh a pound.
const micrograms_per_meter = 590_541

pub type Threads = Int where 0 <= it <= 60_000

// One towel's threads.
pub data Weave {
  ground_ends: Threads,
  pile_ends: Threads,
  loop_rows: Threads,
  flat_picks: Threads,
  // Only a dobby border has these. A plain border's are among the flat picks.
  picks_per_border: Threads,
}

pub fn Weave.terry_picks(self) -> Int { @loop_rows * picks_per_loop }

pub fn Weave.weft_picks(self) -> Int {
  claim result == 3 * @loop_rows + @flat_picks

  @terry_picks() + @flat_picks
}

pub fn Weave.border_weft_picks(self) -> Int { 2 * @picks_per_border }

// Every pick in the towel, whatever its yarn.
pub spec fn Weave.all_picks(self) -> Int { 3 * @loop_rows + @flat_picks + 2 * @picks_per_border }

// The washed piece before its hems are turned, in millimeters.
pub fn cut_width(towel: Towel) -> Int { towel.width.units + 2 * towel.side_hem.units }
pub fn cut_length(towel: Towel) -> Int { towel.length.units + 2 * towel.end_hem.units }

// The part of the finished length that has loops, in millimeters.
pub fn terry_length(towel: Towel) -> Int { max(0, towel.length.units - 2 * towel.border.units) }

// Whether this many ends are still that wide after drawing in and washing.
spec fn ends_cover(ends: Int, millimeters: Int, towel: Towel, mill: Allowances) -> Bool {
  ends * 10 * (1000 - mill.draw_in.units) * (1000 - towel.width_shrinkage.units)
    >= millimeters * towel.ends * 1_000_000
}

// Whether this many picks are still that long after washing.
spec fn picks_cover(picks: Int, millimeters: Int, towel: Towel) -> Bool {
  picks * 10 * (1000 - towel.length_shrinkage.units) >= millimeters * towel.picks * 1000
}

// The same for a border, at its own picks per centimeter if it has any.
spec fn picks_cover_border(picks: Int, towel: Towel) -> Bool {
  picks * 10 * (1000 - towel.length_shrinkage.units)
    >= towel.border.units * (towel.border_picks else towel.picks) * 1000
}

// Whether both border cells are at "same".
pub spec fn is_plain(towel: Towel) -> Bool {
  towel.border_weft is none and towel.border_picks is none
}

fn ends_for(millimeters: Int, towel: Towel, mill: Allowances) -> Threads {
  require 0 <= millimeters <= 3600

  kept = (whole - mill.draw_in.units) * (whole - towel.width_shrinkage.units)
  (millimeters * towel.ends * whole * whole).ceil_div(10 * kept)
}

fn picks_for(millimeters: Int, density: BorderDensity, towel: Towel) -> Int {
  require 0 <= millimeters <= 3600

  (millimeters * density * whole).ceil_div(10 * (whole - towel.length_shrinkage.units))
}

// Every count is rounded up to a whole thread.
pub fn weave(towel: Towel, mill: Allowances) -> Weave {
  // After every shrinkage and both hems, the buyer's towel is never undersize.
  spec full_width = towel.width.units + 2 * towel.side_hem.units
  spec full_length = towel.length.units + 2 * towel.end_hem.units
  claim ends_cover(result.ground_ends, full_width, towel, mill)
  claim if is_plain(towel) { picks_cover(result.all_picks(), full_length, towel) }

  // Nor is it oversize by a whole end, or by more than a row of loops and a pick.
  claim not ends_cover(result.ground_ends - 1, full_width, towel, mill)
  claim if is_plain(towel) { not picks_cover(result.all_picks() - 4, full_length, towel) }

  // The pile covers the finished width with less than an end to spare, and each pile end has a
  // ground end to hold it.
  claim ends_cover(result.pile_ends, towel.width.units, towel, mill)
  claim not ends_cover(result.pile_ends - 1, towel.width.units, towel, mill)
  claim result.pile_ends <= result.ground_ends

  // The loops cover the length between the borders, with less than a row to spare.
  spec between_borders = max(0, towel.length.units - 2 * towel.border.units)
  claim picks_cover(3 * result.loop_rows, between_borders, towel)
  claim not picks_cover(3 * (result.loop_rows - 1), between_borders, towel)

  // The flat picks cover the end hems and any plain borders, with less than a pick to spare.
  spec flat_length = if is_plain(towel) {
    full_length - between_borders
  } else {
    2 * towel.end_hem.units
  }

  claim picks_cover(result.flat_picks, flat_length, towel)
  claim not picks_cover(result.flat_picks - 1, flat_length, towel)

  // A dobby border's picks cover it, with less than one to spare.
  claim if is_plain(towel) {
    result.picks_per_border == 0
  } else {
    picks_cover_border(result.picks_per_border, towel)
      and not picks_cover_border(result.picks_per_border - 1, towel)
  }

  terry = terry_length(towel)
  flat = if towel.is_dobby() { 2 * towel.end_hem.units } else { cut_length(towel) - terry }
  Weave {
    ground_ends: ends_for(cut_width(towel), towel, mill),
    pile_ends: ends_for(towel.width.units, towel, mill),
    loop_rows: picks_for(terry, towel.picks, towel).ceil_div(picks_per_loop),
    flat_picks: picks_for(flat, towel.picks, towel),
    picks_per_border: if towel.is_dobby() {
      picks_for(towel.border.units, towel.border_density(), towel)
    } else {
      0
    },
  }
}

// The room that one towel takes in the reed, in whole millimeters.
pub fn reed_width(towel: Towel, mill: Allowances) -> Int {
  // It holds every ground end, and a millimeter less wouldn't.
  claim result * towel.ends >= weave(towel, mill).ground_ends * 10
  claim (result - 1) * towel.ends < weave(towel, mill).ground_ends * 10
  claim 100 <= result <= 120_000

  (ends_for(cut_width(towel), towel, mill) * 10).ceil_div(towel.ends)
}

// Whether `number` is the whole part of the fraction.
pub spec fn is_rounded_down(number: Int, numerator: Int, denominator: Int) -> Bool {
  number * denominator <= numerator < (number + 1) * denominator
}

// The next three are in micrometers. Greige is the cloth as it leaves the loom.
pub fn Weave.greige_length(self, towel: Towel) -> Int {
  spec borders = 2 * @picks_per_border * 10_000 / (towel.border_picks else towel.picks)
  claim is_rounded_down(result - borders, @weft_picks() * 10_000, towel.picks)

  @weft_picks() * 10_000 / towel.picks + @border_weft_picks() * 10_000 / towel.border_density()
}

pub fn Weave.ground_thread(self, towel: Towel, mill: Allowances) -> Int {
  claim is_rounded_down(result, @greige_length(towel) * (1000 + mill.take_up.units), 1000)

  @greige_length(towel) * (whole + mill.take_up.units) / whole
}

// A pile thread runs the length of the towel, and up and down each loop.
pub fn Weave.pile_thread(self, towel: Towel) -> Int {
  claim result - @greige_length(towel) == 20 * towel.loop_height.units * @loop_rows

  @greige_length(towel) + @loop_rows * 2 * towel.loop_height.units * 10
}

// The length of pile yarn in each length of terry, in hundredths. Many looms are set by this.
pub fn pile_ratio(towel: Towel) -> Int {
  100 + (2 * towel.loop_height.units * towel.picks + 15) / (10 * picks_per_loop)
}

pub fn milligrams_of(yarn: Yarn, millimeters: Int) -> Int {
  require 0 <= millimeters <= 1_000_000_000_000
  claim is_rounded_down(result, millimeters * 590_541 * yarn.plies, yarn.count * 1_000_000)

  millimeters * micrograms_per_meter * yarn.plies / (yarn.count * 1_000_000)
}

// No towel's measures can take one of its yarns past this.
pub type Milligrams = Int where 0 <= it <= 100_000_000_000

// What one towel weighs at each stage, in milligrams.
pub data Masses {
  pile: Milligrams,
  ground: Milligrams,
  weft: Milligrams,
  border_weft: Milligrams,
  greige: Int,
  washed: Int,
  finished: Int,
}

pub fn Masses.of(self, role: Role) -> Milligrams {
  match role {
    :pile => @pile
    :ground => @ground
    :weft => @weft
    :border_weft => @border_weft
  }
}

// The whole millimeters of one yarn in one towel.
pub spec fn yarn_in_towel(towel: Towel, mill: Allowances, role: Role) -> Int {
  claim 0 <= result <= 1_000_000_000_000

  threads = weave(towel, mill)
  match role {
    :pile => threads.pile_ends * threads.pile_thread(towel) / 1000
    :ground => threads.ground_ends * threads.ground_thread(towel, mill) / 1000
    :weft => threads.weft_picks() * threads.ground_ends * 10 / towel.ends
    :border_weft => threads.border_weft_picks() * threads.ground_ends * 10 / towel.ends
  }
}

pub fn masses(towel: Towel, mill: Allowances) -> Masses {
  claim every role: Role {
    result.of(role) == milligrams_of(towel.yarn(role), yarn_in_towel(towel, mill, role))
  }

  // With both border cells at "same", every pick is weighed as weft.
  claim if is_plain(towel) { result.border_weft == 0 }

  // No stage adds weight.
  claim 0 <= result.finished <= result.washed <= result.greige
  claim result.greige == result.pile + result.ground + result.weft + result.border_weft

  // Each loss comes off once, and off what the stage before it left.
  claim is_rounded_down(result.washed, result.greige * (1000 - towel.washing_loss.units), 1000)
  claim is_rounded_down(result.finished, result.washed * (1000 - towel.hemming_loss.units), 1000)

  threads = weave(towel, mill)
  pile = milligrams_of(towel.pile, threads.pile_ends * threads.pile_thread(towel) / 1000)
  ground =
    milligrams_of(towel.ground, threads.ground_ends * threads.ground_thread(towel, mill) / 1000)
  weft = milligrams_of(towel.weft, threads.weft_picks() * threads.ground_ends * 10 / towel.ends)
  border_weft = milligrams_of(
    towel.yarn(:border_weft),
    threads.border_weft_picks() * threads.ground_ends * 10 / towel.ends,
  )

  greige = pile + ground + weft + border_weft
  washed = greige * (whole - towel.washing_loss.units) / whole
  finished = washed * (whole - towel.hemming_loss.units) / whole
  Masses { pile, ground, weft, border_weft, greige, washed, finished }
}

// Every pick is as wide as any other, and is weighed once: a dobby border's as its own yarn, and
// the rest as the weft.
pub proof fn every_pick_is_weighed_once(towel: Towel, mill: Allowances) {
  spec (threads, mass) = (weave(towel, mill), masses(towel, mill))
  spec in_borders = 2 * threads.picks_per_border
  claim mass.weft == milligrams_of(
    towel.weft,
    (threads.all_picks() - in_borders) * threads.ground_ends * 10 / towel.ends,
  )
  claim mass.border_weft == milligrams_of(
    towel.border_weft else towel.weft,
    in_borders * threads.ground_ends * 10 / towel.ends,
  )
}
