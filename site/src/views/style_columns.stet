// The grid's columns.
import extra/data_table { Column, FilterOption, Width }
import ../rules/loom { Loom }
import ../rules/towel { Measure }
import ./columns { figure, plain }

// All the columns don't fit on a screen at once.
pub table ColumnSet | label: Str {
  construction      | "Construction"
  losses            | "Borders and losses"
  everything        | "All columns"
}

pub fn columns_for(set: ColumnSet, looms: [Loom]) -> List<Column> {
  var shown: List<Column> = [
    plain("name", "Style", width: 136),
    measured(:width),
    measured(:length),
  ]
  shown.push(figure("weight", "Weight\ngsm, g or lb/doz", width: 112))
  if set != :losses {
    shown.push(figure("quantity", "Pieces", width: 76))
    for measure in [Measure.pile, :ground, :weft, :ends, :picks] { shown.push(measured(measure)) }
  }

  if set != :construction {
    for measure in Measure.all[Int(Measure.border)..] { shown.push(measured(measure)) }
  }

  shown.push(measured(:loop_height))
  if set != :losses {
    options = looms.map(loom => FilterOption { value: loom.name, label: loom.name })
    shown.push(Column { ..plain("loom", "Loom", width: 100), options })
  }

  shown + [
    figure("across", "Across\ntowels", width: 62),
    plain("warp", "Warp\nshared", width: 56),
    plain("verdict", "Result", width: 204),
  ]
}

// The style sheet shows a heading's second line as its unit.
fn measured(measure: Measure) -> Column {
  (heading, width) = heading_of(measure)
  figure(measure.name, "{heading}\n{measure.unit}", width: width)
}

fn heading_of(measure: Measure) -> (Str, Width) {
  match measure {
    :pile => ("Pile", 54)
    :ground => ("Ground", 66)
    :weft => ("Weft", 54)
    :loop_height => ("Loop", 58)
    :ends | :picks => (measure.label, 58)
    :width | :length => (measure.label, 70)
    :length_shrinkage | :width_shrinkage => (measure.label, 132)
    else => (measure.label, 104)
  }
}
