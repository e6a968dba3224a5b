// The cells of a style's row, and what can be entered in each.
import json { Json }
import ./loom { Name }
import ./solver { Open }
import ./towel { BorderDensity, Dobby, Measure, Towel, TowelCell, Yarn }
import ./weight { Weight }

must not panic

pub type Cell = name | weight | quantity | loom | measure(Measure) | dobby(Dobby)
pub Cell is Json

pub type Quantity = Int where 0 <= it <= 10_000_000

// A measure's value, unless that's a yarn.
pub data Number { measure: Measure, steps: Int }
  where measure.low <= steps <= measure.high and measure is not :pile | :ground | :weft

// The measures that are yarns.
pub table YarnCell | measure: Measure {
  pile             | :pile
  ground           | :ground
  weft             | :weft
}

// A value for one cell. A loom is known by its id, and a border cell's none is "same".
pub type Entry =
  | name(Name)
  | weight(Weight)
  | quantity(Quantity)
  | loom(Int)
  | yarn(YarnCell, Yarn)
  | number(Number)
  | border_weft(Yarn?)
  | border_picks(BorderDensity?)

pub fn Entry.cell(self) -> Cell {
  match self {
    :name(_) => :name
    :weight(_) => :weight
    :quantity(_) => :quantity
    :loom(_) => :loom
    :yarn(cell, _) => :measure(cell.measure)
    :number(number) => :measure(number.measure)
    :border_weft(_) => :dobby(:border_weft)
    :border_picks(_) => :dobby(:border_picks)
  }
}

pub fn cell_in_row(cell: TowelCell) -> Cell {
  match cell {
    :measure(measure) => :measure(measure)
    :dobby(dobby) => :dobby(dobby)
  }
}

pub fn entry_in(towel: Towel, cell: TowelCell) -> Entry {
  claim result.cell() == cell_in_row(cell)

  match cell {
    :measure(:pile) => :yarn(:pile, towel.pile)
    :measure(:ground) => :yarn(:ground, towel.ground)
    :measure(:weft) => :yarn(:weft, towel.weft)
    :measure(measure) => :number(Number { measure, steps: towel.get(measure) })
    :dobby(:border_weft) => :border_weft(towel.border_weft)
    :dobby(:border_picks) => :border_picks(towel.border_picks)
  }
}

// Only the weight and the measures can be solved for.
pub fn Cell.as_open(self) -> Open? {
  claim (result is none) == (self is :name | :quantity | :loom | :dobby(_))

  match self {
    :weight => Open.weight
    :measure(measure) => Open.measure(measure)
    else => none
  }
}

pub fn cell_of(open: Open) -> Cell? {
  match open {
    :nothing => none
    :weight => Cell.weight
    :measure(measure) => Cell.measure(measure)
  }
}
