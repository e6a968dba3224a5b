// The grid's columns.
import extra/data_table { Column, FilterOption, Width }
import ../rules/loom { Loom }
import ../rules/towel { Measure }

// All the columns don't fit on a screen at once.
pub table ColumnSet | label: Str {
  construction      | "Construction"
  losses            | "Borders and losses"
  everything        | "All columns"
}

pub fn columns(set: ColumnSet, looms: [Loom]) -> List<Column> {
  var shown: List<Column> = [plain("name", "Style", 136), measured(:width), measured(:length)]
  shown.push(figure("weight", "Weight\ngsm, g or lb/doz", 112))
  if set != :losses {
    shown.push(figure("quantity", "Pieces", 76))
    for measure in [Measure.pile, :ground, :weft, :ends, :picks] { shown.push(measured(measure)) }
  }

  if set != :construction {
    for measure in Measure.all[Int(Measure.border)..] { shown.push(measured(measure)) }
  }

  shown.push(measured(:loop_height))
  if set != :losses {
    options = looms.map(loom => FilterOption { value: loom.name, label: loom.name })
    shown.push(Column { ..plain("loom", "Loom", 100), options })
  }

  shown + [figure("across", "Across\ntowels", 62), plain("verdict", "Result", 204)]
}

// The rows stay in the planner's order, so that one doesn't jump away as she types in it.
fn plain(field: Str, label: Str, width: Width) -> Column {
  data_table.column(field, label, sortable: false, width: width)
}

fn figure(field: Str, label: Str, width: Width) -> Column {
  Column { ..plain(field, label, width), numeric: true }
}

// The style sheet shows a heading's second line as its unit.
fn measured(measure: Measure) -> Column {
  (heading, width) = heading_of(measure)
  figure(measure.name, "{heading}\n{measure.unit}", width)
}

fn heading_of(measure: Measure) -> (Str, Width) {
  match measure {
    :pile => ("Pile", 54)
    :ground => ("Ground", 66)
    :weft => ("Weft", 54)
    :loop_height => ("Loop", 58)
    :ends | :picks => (measure.label, 58)
    :width | :length => (measure.label, 70)
    :length_shrinkage | :width_shrinkage => (measure.label, 132)
    else => (measure.label, 104)
  }
}
