// A loom's limits, and how towels are laid across it.
import fields
import json { Json }
import ./allowances { Allowances }
import ./towel { BorderDensity, Count, Density, LoopHeight, Measure, Strip, Towel, TowelCell, Yarn }
import ./weave { reed_width, terry_length }

must not panic

pub type Name = Text where not it.is_blank() and it.size <= 120, "must be a short name"
pub type Reed = Decimal(1) where 30 <= it <= 600, "must be from 30 to 600 cm"

// Widths are in centimeters. A selvage runs down each edge of the cloth, and there's an empty lane
// between one towel and the next, to slit along.
pub data Loom {
  key id: Int,
  name: Name,
  reed: Reed,
  selvage: Strip = 2,
  lane: Strip = 1,
  lowest_loop: LoopHeight = 3,
  highest_loop: LoopHeight = 7,
  fewest_picks: Density = 12,
  most_picks: Density = 22,
  most_border_picks: BorderDensity = 60,
  fewest_ends: Density = 10,
  most_ends: Density = 15,
  coarsest: Count = 6,
  finest: Count = 24,
}
  where lowest_loop <= highest_loop, "The lowest loop can't be above the highest.",
    fewest_picks <= most_picks, "The fewest picks can't be more than the most.",
    most_picks <= most_border_picks, "The most border picks can't be fewer than the most picks.",
    fewest_ends <= most_ends, "The fewest ends can't be more than the most.",
    coarsest <= finest, "The coarsest count can't be above the finest."

pub Loom is Json
pub Loom is fields.Fields

// The measures that are the planner's to choose, unlike the buyer's size or the wash's shrinkage.
pub const settings: List<Measure> = [:loop_height, :picks, :ends, :pile, :ground, :weft]

// The cells that a loom has limits for, in the order that a refusal names them.
pub const limited_cells: List<TowelCell> = settings.map(setting => TowelCell.measure(setting))
  + [:dobby(:border_picks), :dobby(:border_weft)]

// The least and the most that the loom allows in one cell, in that cell's steps.
pub fn Loom.limits(self, cell: TowelCell, towel: Towel) -> (Int, Int) {
  match cell {
    :measure(:loop_height) => (@lowest_loop.units, @highest_loop.units)
    :measure(:picks) => (@fewest_picks, @most_picks)
    :measure(:ends) => (@fewest_ends, @most_ends)
    :measure(:pile) => @counts_for(towel.pile)
    :measure(:ground) => @counts_for(towel.ground)
    :measure(:weft) => @counts_for(towel.weft)
    :measure(measure) => (measure.low, measure.high)
    :dobby(:border_picks) => (@fewest_picks, @most_border_picks)
    :dobby(:border_weft) => @counts_for(towel.yarn(:border_weft))
  }
}

// The limit is on a yarn's thickness, and 20/2 is as thick as 10/1.
fn Loom.counts_for(self, yarn: Yarn) -> (Int, Int) {
  (@coarsest * yarn.plies, @finest * yarn.plies)
}

// Widths are in millimeters.
pub type Layout {
  pub readonly across: Int,
  pub readonly towel_width: Int,
  pub readonly lane: Int,
  pub readonly selvage: Int,
  pub readonly reed: Int,
}
  claim 1 <= @across <= 60 and 100 <= @towel_width <= @reed <= 6000
  claim 0 <= @lane <= 300 and 0 <= @selvage <= 300
  // The layout never exceeds the loom's width.
  claim @across * @towel_width + (@across - 1) * @lane + 2 * @selvage <= @reed

// The width from the outside of one selvage to the outside of the other.
pub fn Layout.used(self) -> Int {
  claim result == @across * @towel_width + (@across - 1) * @lane + 2 * @selvage
  claim @across * @towel_width <= result <= @reed

  @across * (@towel_width + @lane) - @lane + 2 * @selvage
}

// Where a towel begins, from the reed's left end. The cloth is in the middle of the reed.
pub fn Layout.left_of(self, index: Int) -> Int {
  require 0 <= index < @across
  claim @selvage <= result and result + @towel_width + @selvage <= @reed

  (@reed - @used()) / 2 + @selvage + index * (@towel_width + @lane)
}

spec fn Loom.has_room_for(self, across: Int, width: Int) -> Bool {
  across * width + (across - 1) * @lane.units + 2 * @selvage.units <= @reed.units
}

// Whether this is the towel's layout on this very loom: that many fit, and one more wouldn't.
pub spec fn Loom.has_layout(self, layout: Layout, towel: Towel, mill: Allowances) -> Bool {
  needed = reed_width(towel, mill)
  layout.reed == @reed.units
    and layout.towel_width == needed
    and layout.lane == @lane.units
    and layout.selvage == @selvage.units
    and @has_room_for(layout.across, needed)
    and not @has_room_for(layout.across + 1, needed)
}

// Lays as many towels across the loom as will fit, or returns none if not even one does.
pub fn Loom.lay_out(self, towel: Towel, mill: Allowances) -> Layout? {
  claim (result is none) == not @has_room_for(1, reed_width(towel, mill))
  claim if result is some(layout) { @has_layout(layout, towel, mill) }

  (reed, lane, selvage) = (@reed.units, @lane.units, @selvage.units)
  towel_width = reed_width(towel, mill)
  across = (reed - 2 * selvage + lane) / (towel_width + lane)
  if across < 1 { return none }
  Layout { across, towel_width, lane, selvage, reed }
}

// Why a towel can't be woven, whatever it would weigh.
pub type Fault = outside(TowelCell) | no_terry | too_wide

// The machine limits, spelled out apart from the code that tests them. In a border's cell, "same"
// adds no limit, and a typed value has one even if the border is 0 cm.
pub spec fn Loom.is_past_limit(self, cell: TowelCell, towel: Towel) -> Bool {
  match cell {
    :measure(:loop_height) => not (@lowest_loop <= towel.loop_height <= @highest_loop)
    :measure(:picks) => not (@fewest_picks <= towel.picks <= @most_picks)
    :measure(:ends) => not (@fewest_ends <= towel.ends <= @most_ends)
    :measure(:pile) => not @takes(towel.pile)
    :measure(:ground) => not @takes(towel.ground)
    :measure(:weft) => not @takes(towel.weft)
    :measure(_) => false
    :dobby(:border_picks) =>
      towel.border_picks is some(picks) and not (@fewest_picks <= picks <= @most_border_picks)
    :dobby(:border_weft) => towel.border_weft is some(yarn) and not @takes(yarn)
  }
}

spec fn Loom.takes(self, yarn: Yarn) -> Bool {
  @coarsest * yarn.plies <= yarn.count <= @finest * yarn.plies
}

pub spec fn Loom.can_weave(self, towel: Towel, mill: Allowances) -> Bool {
  @lowest_loop <= towel.loop_height <= @highest_loop
    and @fewest_picks <= towel.picks <= @most_picks
    and @fewest_ends <= towel.ends <= @most_ends
    and @takes(towel.pile)
    and @takes(towel.ground)
    and @takes(towel.weft)
    and not @is_past_limit(:dobby(:border_picks), towel)
    and not @is_past_limit(:dobby(:border_weft), towel)
    and 2 * towel.border.units < towel.length.units
    and @has_room_for(1, reed_width(towel, mill))
}

pub fn Loom.allows(self, cell: TowelCell, towel: Towel) -> Bool {
  steps = towel.steps_in(cell) else return true
  (least, most) = @limits(cell, towel)
  least <= steps <= most
}

pub fn Loom.fault(self, towel: Towel, mill: Allowances) -> Fault? {
  claim (result is none) == @can_weave(towel, mill)

  // The fault that's named is a real one, and a setting that's past a limit comes first.
  claim match result {
    some(:outside(cell)) => @is_past_limit(cell, towel)
    some(:no_terry) => 2 * towel.border.units >= towel.length.units
    some(:too_wide) => not @has_room_for(1, reed_width(towel, mill))
    none => true
  }

  claim every measure: Measure {
    if @is_past_limit(:measure(measure), towel) { result is some(:outside(:measure(_))) }
  }

  // After the settings come the border's picks, and then its weft.
  claim if result is not some(:outside(:measure(_))) {
    if @is_past_limit(:dobby(:border_picks), towel) {
      result == :outside(:dobby(:border_picks))
    } else if @is_past_limit(:dobby(:border_weft), towel) {
      result == :outside(:dobby(:border_weft))
    }
  }

  // The solver asks this of every value that it weighs, and a loop is quicker than `first_where`.
  for cell in limited_cells {
    if not @allows(cell, towel) { return :outside(cell) }
  }

  if terry_length(towel) == 0 { return :no_terry }
  if @lay_out(towel, mill) is none { return :too_wide }
  none
}
