// The numbers that describe one towel: its finished size, its yarns, how it's woven and what it
// loses on the way.
import json { Json }

must not panic

pub type Side = Decimal(1) where 10 <= it <= 300
pub type Strip = Decimal(1) where 0 <= it <= 30, "must be from 0 to 30 cm"
pub type Percent = Decimal(1) where 0 <= it <= 30, "must be from 0 to 30%"
pub type LoopHeight = Decimal(2) where 1 <= it <= 15, "must be from 1 to 15 mm"
pub type Density = Int where 5 <= it <= 40, "must be a whole number from 5 to 40"
pub type BorderDensity = Int where 5 <= it <= 120, "must be a whole number from 5 to 120"
pub type Count = Int where 4 <= it <= 100, "must be a whole number from 4 to 100"
pub type Plies = Int where 1 <= it <= 4

// A cotton yarn as a mill names it. "20/2" is two strands of English count (Ne) 20, twisted
// together. A higher count is a thinner strand.
pub data Yarn { count: Count, plies: Plies = 1 }
pub Yarn is Json

// The pile makes the loops, and the ground holds them. Both run lengthwise, and the weft crosses.
// A dobby border has a weft of its own.
pub table Role | label: Str {
  pile         | "Pile warp"
  ground       | "Ground warp"
  weft         | "Weft"
  border_weft  | "Border weft"
}

// Lengths are in centimeters on the finished towel, and the loop's height is in millimeters.
pub data Towel {
  width: Side,
  length: Side,
  pile: Yarn,
  ground: Yarn,
  weft: Yarn,
  // Ground threads per centimeter of reed. A pile thread runs beside each, except in the side hems.
  ends: Density,
  // Weft threads per centimeter of cloth as it leaves the loom.
  picks: Density,
  loop_height: LoopHeight,
  // There's a border and a hem at each end, and a hem down each side.
  border: Strip,
  // Each of these is none where the border has the same as the terry.
  border_weft: Yarn? = none,
  border_picks: BorderDensity? = none,
  end_hem: Strip,
  side_hem: Strip,
  length_shrinkage: Percent,
  width_shrinkage: Percent,
  washing_loss: Percent,
  hemming_loss: Percent,
}

pub Towel is Json

// A number in a Towel, any one of which can be solved for. It's counted in steps of its last
// decimal place, so a width of 70.5 cm is 705. A yarn's number is its count.
pub table Measure  | label: Str         | unit: Str | places: Int | low: Int | high: Int {
  width            | "Width"            | "cm"      | 1           | 100      | 3000
  length           | "Length"           | "cm"      | 1           | 100      | 3000
  pile             | "Pile yarn"        | "Ne"      | 0           | 4        | 100
  ground           | "Ground yarn"      | "Ne"      | 0           | 4        | 100
  weft             | "Weft yarn"        | "Ne"      | 0           | 4        | 100
  ends             | "Ends"             | "per cm"  | 0           | 5        | 40
  picks            | "Picks"            | "per cm"  | 0           | 5        | 40
  loop_height      | "Loop height"      | "mm"      | 2           | 100      | 1500
  border           | "Flat border"      | "cm"      | 1           | 0        | 300
  end_hem          | "End hem"          | "cm"      | 1           | 0        | 300
  side_hem         | "Side hem"         | "cm"      | 1           | 0        | 300
  length_shrinkage | "Length shrinkage" | "%"       | 1           | 0        | 300
  width_shrinkage  | "Width shrinkage"  | "%"       | 1           | 0        | 300
  washing_loss     | "Washing loss"     | "%"       | 1           | 0        | 300
  hemming_loss     | "Hemming loss"     | "%"       | 1           | 0        | 300
}

pub Measure is Json

// A dobby border's two cells. They're the buyer's design, so neither is a Measure to solve for.
pub table Dobby | label: Str     | unit: Str {
  border_picks  | "Border picks" | "per cm"
  border_weft   | "Border weft"  | "Ne"
}

pub Dobby is Json

// Any of the cells that describe a towel. A border's cell differs from a measure in two ways: it's
// never open, and it may be at "same".
pub type TowelCell = measure(Measure) | dobby(Dobby)

pub fn TowelCell.label(self) -> Str {
  match self {
    :measure(measure) => measure.label
    :dobby(dobby) => dobby.label
  }
}

pub fn TowelCell.unit(self) -> Str {
  match self {
    :measure(measure) => measure.unit
    :dobby(dobby) => dobby.unit
  }
}

pub fn TowelCell.places(self) -> Int {
  if self is :measure(measure) { measure.places } else { 0 }
}

pub fn Towel.yarn(self, role: Role) -> Yarn {
  match role {
    :pile => @pile
    :ground => @ground
    :weft => @weft
    :border_weft => @border_weft else @weft
  }
}

// Whether the borders are woven apart from the hems, and have their own line in the order.
pub fn Towel.is_dobby(self) -> Bool { @border_weft is not none or @border_picks is not none }

// A plain border is woven with the weft, and one of 0 cm isn't woven at all.
pub fn Towel.has_yarn_for(self, role: Role) -> Bool {
  role != :border_weft or (@is_dobby() and @border > 0)
}

// The picks in each centimeter of a border, as it leaves the loom.
pub fn Towel.border_density(self) -> BorderDensity { @border_picks else @picks }

pub fn Towel.get(self, measure: Measure) -> Int {
  claim measure.low <= result <= measure.high

  match measure {
    :width => @width.units
    :length => @length.units
    :pile => @pile.count
    :ground => @ground.count
    :weft => @weft.count
    :ends => @ends
    :picks => @picks
    :loop_height => @loop_height.units
    :border => @border.units
    :end_hem => @end_hem.units
    :side_hem => @side_hem.units
    :length_shrinkage => @length_shrinkage.units
    :width_shrinkage => @width_shrinkage.units
    :washing_loss => @washing_loss.units
    :hemming_loss => @hemming_loss.units
  }
}

// The number in a cell, which is none for "same". A yarn's is its count.
pub fn Towel.steps_in(self, cell: TowelCell) -> Int? {
  match cell {
    :measure(measure) => @get(measure)
    :dobby(:border_picks) => try @border_picks
    :dobby(:border_weft) => (try @border_weft).count
  }
}

// Whether the two towels are the same in everything but this one measure.
pub spec fn differ_only_in(a: Towel, b: Towel, measure: Measure) -> Bool {
  (every other: Measure { other == measure or a.get(other) == b.get(other) })
    and (every role: Role { a.yarn(role).plies == b.yarn(role).plies })
    and have_same_dobby(a, b)
}

pub spec fn have_same_dobby(a: Towel, b: Towel) -> Bool {
  a.border_weft == b.border_weft and a.border_picks == b.border_picks
}

pub fn Towel.having(self, measure: Measure, steps: Int) -> Towel {
  require measure.low <= steps <= measure.high
  claim result.get(measure) == steps
  claim differ_only_in(result, self, measure)

  var towel = self
  match measure {
    :width => towel.width = Side.units(steps)
    :length => towel.length = Side.units(steps)
    :pile => towel.pile.count = steps
    :ground => towel.ground.count = steps
    :weft => towel.weft.count = steps
    :ends => towel.ends = steps
    :picks => towel.picks = steps
    :loop_height => towel.loop_height = LoopHeight.units(steps)
    :border => towel.border = Strip.units(steps)
    :end_hem => towel.end_hem = Strip.units(steps)
    :side_hem => towel.side_hem = Strip.units(steps)
    :length_shrinkage => towel.length_shrinkage = Percent.units(steps)
    :width_shrinkage => towel.width_shrinkage = Percent.units(steps)
    :washing_loss => towel.washing_loss = Percent.units(steps)
    :hemming_loss => towel.hemming_loss = Percent.units(steps)
  }

  towel
}

// An ordinary bath towel, which a new style starts from.
pub const bath_towel = Towel {
  width: 70,
  length: 140,
  pile: Yarn { count: 16 },
  ground: Yarn { count: 20, plies: 2 },
  weft: Yarn { count: 14 },
  ends: 12,
  picks: 18,
  loop_height: 5,
  border: 5,
  end_hem: 2.5,
  side_hem: 1.5,
  length_shrinkage: 6,
  width_shrinkage: 8,
  washing_loss: 7,
  hemming_loss: 1,
}
