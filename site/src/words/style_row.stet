// A plan as one row of the grid. The grid checks what's typed or pasted against this type, and
// gives the planner these messages.
import fields
import ../rules/cell { Cell }
import ../rules/loom { Name }
import ../rules/plan { Plan }
import ../rules/towel { Dobby, Measure }
import ../rules/run { run_of }
import ../rules/warps { Warp, mark }
import ../rules/weight { Unit }
import ./cell_text
import ./figures
import ./loom_text
import ./verdict

type PiecesText = Text where reads(:quantity, it), "must be a whole number, up to 10,000,000"
type SideText = Text where reads(:measure(:width), it), "must be from 10 to 300 cm, in steps of 0.1"
type StripText = Text where reads(:measure(:border), it), "must be from 0 to 30 cm, in steps of 0.1"

type LossText = Text
  where reads(:measure(:washing_loss), it), "must be from 0 to 30%, in steps of 0.1"

type DensityText = Text where reads(:measure(:ends), it), "must be a whole number from 5 to 40"

type LoopText = Text
  where reads(:measure(:loop_height), it), "must be from 1 to 15 mm, in steps of 0.01"

type YarnText = Text
  where reads(:measure(:pile), it),
    "must be a count from 4 to 100 with up to 4 plies, such as 16/1 or 20/2"

type BorderYarnText = Text
  where reads(:dobby(:border_weft), it),
    "must be \"same\", or a count from 4 to 100 with up to 4 plies, such as 20/2"

type BorderDensityText = Text
  where reads(:dobby(:border_picks), it), "must be \"same\", or a whole number from 5 to 120"

fn reads(cell: Cell, text: Str, unit: Unit = :gsm) -> Bool {
  cell_text.read(cell, text, unit, []) is not none
}

pub data StyleRow {
  id: Int,
  name: Name,
  weight: Text,
  quantity: PiecesText,
  loom: Text,
  width: SideText,
  length: SideText,
  pile: YarnText,
  ground: YarnText,
  weft: YarnText,
  ends: DensityText,
  picks: DensityText,
  loop_height: LoopText,
  border: StripText,
  border_weft: BorderYarnText,
  border_picks: BorderDensityText,
  end_hem: StripText,
  side_hem: StripText,
  length_shrinkage: LossText,
  width_shrinkage: LossText,
  washing_loss: LossText,
  hemming_loss: LossText,
  across: Text,
  warp: Text,
  verdict: Text,
  // The names of the fields that are locked.
  locked: List<Text>,
  // What the weight is in, if it's typed as a bare number.
  unit: Unit,
}
  where reads(:weight, weight, unit: unit),
    "Type a weight such as 500 gsm, 490.5 g or 12.75 lb/doz.",
    not loom.is_blank(), "Choose one of the mill's looms.",
    [
      weight,
      width,
      length,
      pile,
      ground,
      weft,
      ends,
      picks,
      loop_height,
      border,
      end_hem,
      side_hem,
      length_shrinkage,
      width_shrinkage,
      washing_loss,
      hemming_loss,
    ].count(text => text.is_blank()) <= 1, "only one cell can be left open."

pub StyleRow is fields.Fields

pub fn row_for(plan: Plan, shared: [Warp]) -> StyleRow {
  StyleRow {
    id: plan.style.id,
    name: plan.style.name,
    weight: shown(plan, :weight),
    quantity: shown(plan, :quantity),
    loom: loom_text.in_cell(shown(plan, :loom)),
    width: shown(plan, :measure(:width)),
    length: shown(plan, :measure(:length)),
    pile: shown(plan, :measure(:pile)),
    ground: shown(plan, :measure(:ground)),
    weft: shown(plan, :measure(:weft)),
    ends: shown(plan, :measure(:ends)),
    picks: shown(plan, :measure(:picks)),
    loop_height: shown(plan, :measure(:loop_height)),
    border: shown(plan, :measure(:border)),
    border_weft: shown(plan, :dobby(:border_weft)),
    border_picks: shown(plan, :dobby(:border_picks)),
    end_hem: shown(plan, :measure(:end_hem)),
    side_hem: shown(plan, :measure(:side_hem)),
    length_shrinkage: shown(plan, :measure(:length_shrinkage)),
    width_shrinkage: shown(plan, :measure(:width_shrinkage)),
    washing_loss: shown(plan, :measure(:washing_loss)),
    hemming_loss: shown(plan, :measure(:hemming_loss)),
    across: if plan.layout() is some(layout) { "{layout.across}" } else { "" },
    warp: warp_mark(plan, shared).map(figures.letter) else "",
    verdict: verdict.brief(plan),
    locked: plan.style.locked.map(field_for),
    unit: plan.style.target.unit,
  }
}

pub fn warp_mark(plan: Plan, shared: [Warp]) -> Size? { mark(try run_of(plan), shared) }

// The grid only reports a cell whose text has changed. An answer has a space in front, so that to
// type or paste that very number is a change too, and closes the cell.
fn shown(plan: Plan, cell: Cell) -> Text {
  text = cell_text.write(plan.shown(cell) else return cell_text.unknown, [plan.job.loom])
  if plan.style.is_open(cell) { " {text}" } else { text }
}

fn field_for(cell: Cell) -> Text {
  match cell {
    :name => "name"
    :weight => "weight"
    :quantity => "quantity"
    :loom => "loom"
    :measure(measure) => measure.name
    :dobby(dobby) => dobby.name
  }
}

// Returns none for a column that's worked out, and not typed.
pub fn cell_for(field: Str) -> Cell? {
  match field {
    "name" => Cell.name
    "weight" => Cell.weight
    "quantity" => Cell.quantity
    "loom" => Cell.loom
    _ if Dobby.from_name(field) is some(dobby) => Cell.dobby(dobby)
    else => Cell.measure(try Measure.from_name(field))
  }
}
