// A plan as one row of the grid. Every field is text, so that cell_text alone decides what may be
// typed.
import fields
import ../rules/cell { Cell }
import ../rules/plan { Plan }
import ../rules/towel { Measure }
import ./cell_text
import ./verdict

pub data StyleRow {
  id: Int,
  name: Text,
  weight: Text,
  quantity: Text,
  loom: Text,
  width: Text,
  length: Text,
  pile: Text,
  ground: Text,
  weft: Text,
  ends: Text,
  picks: Text,
  loop_height: Text,
  border: Text,
  end_hem: Text,
  side_hem: Text,
  length_shrinkage: Text,
  width_shrinkage: Text,
  washing_loss: Text,
  hemming_loss: Text,
  across: Text,
  verdict: Text,
  // The names of the fields that are locked.
  locked: List<Text>,
}

pub StyleRow is fields.Fields

pub fn row_for(plan: Plan) -> StyleRow {
  StyleRow {
    id: plan.style.id,
    name: shown(plan, :name),
    weight: shown(plan, :weight),
    quantity: shown(plan, :quantity),
    loom: shown(plan, :loom),
    width: shown(plan, :measure(:width)),
    length: shown(plan, :measure(:length)),
    pile: shown(plan, :measure(:pile)),
    ground: shown(plan, :measure(:ground)),
    weft: shown(plan, :measure(:weft)),
    ends: shown(plan, :measure(:ends)),
    picks: shown(plan, :measure(:picks)),
    loop_height: shown(plan, :measure(:loop_height)),
    border: shown(plan, :measure(:border)),
    end_hem: shown(plan, :measure(:end_hem)),
    side_hem: shown(plan, :measure(:side_hem)),
    length_shrinkage: shown(plan, :measure(:length_shrinkage)),
    width_shrinkage: shown(plan, :measure(:width_shrinkage)),
    washing_loss: shown(plan, :measure(:washing_loss)),
    hemming_loss: shown(plan, :measure(:hemming_loss)),
    across: if plan.layout() is some(layout) { "{layout.across}" } else { "" },
    verdict: verdict.brief(plan),
    locked: plan.style.locked.map(field_for),
  }
}

fn shown(plan: Plan, cell: Cell) -> Text {
  plan.shown(cell).map(entry => cell_text.write(entry, [plan.job.loom])) else ""
}

fn field_for(cell: Cell) -> Text {
  match cell {
    :name => "name"
    :weight => "weight"
    :quantity => "quantity"
    :loom => "loom"
    :measure(measure) => measure.name
  }
}

// Returns none for a column that's worked out, and not typed.
pub fn cell_for(field: Str) -> Cell? {
  match field {
    "name" => Cell.name
    "weight" => Cell.weight
    "quantity" => Cell.quantity
    "loom" => Cell.loom
    else => Cell.measure(try Measure.from_name(field))
  }
}
