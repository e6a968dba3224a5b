// The grid's columns.
import extra/data_table { Column, Width }
import ../rules/towel { Measure }
import ./columns { figure, plain }

// All the columns don't fit on a screen at once.
pub table ColumnSet | label: Str {
  construction      | "Construction"
  borders           | "Borders"
  losses            | "Losses"
  everything        | "All columns"
}

pub fn columns_for(set: ColumnSet) -> List<Column> {
  size: List<Column> = [name, measured(:width), measured(:length), weight]
  construction = [figure("quantity", "Pieces", width: 78)][..] + yarns_and_threads.map(measured)
  loom: List<Column> = [plain("loom", "Loom", width: 100), across, warp]

  match set {
    :construction => size + construction + [measured(:loop_height)] + loom + [verdict]
    :borders => size + borders + [measured(:loop_height), verdict]
    :losses => size + losses + [measured(:loop_height), verdict]
    :everything =>
      size + construction + borders + losses + [measured(:loop_height)] + loom + [verdict]
  }
}

// All the columns don't fit across the paper either, so they're printed as two tables.
pub const first_on_paper = columns_for(:construction)
pub const second_on_paper: List<Column> = [name][..] + borders + losses

const borders: List<Column> = [
  measured(:border),
  border_weft,
  border_picks,
  measured(:end_hem),
  measured(:side_hem),
]

const losses: List<Column> = shrinkages_and_losses.map(measured)

const yarns_and_threads: List<Measure> = [:pile, :ground, :weft, :ends, :picks]

const shrinkages_and_losses: List<Measure> = [
  :length_shrinkage, :width_shrinkage, :washing_loss, :hemming_loss,
]

const name = plain("name", "Style", width: 130)

// The style sheet shows a heading's second line as its unit.
const weight = figure("weight", "Weight\ngsm, g or lb/doz", width: 112)
const border_weft = figure("border_weft", "Border weft\nNe", width: 94)
const border_picks = figure("border_picks", "Border picks\nper cm", width: 100)
const across = figure("across", "Across\ntowels", width: 62)
const warp = plain("warp", "Warp\nshared", width: 56)
const verdict = plain("verdict", "Result", width: 192)

fn measured(measure: Measure) -> Column {
  (label, width) = heading(measure)
  figure(measure.name, label, width: width)
}

table heading(measure: Measure) -> (Str, Width) {
  :width            => ("Width\ncm", 70)
  :length           => ("Length\ncm", 70)
  :pile             => ("Pile\nNe", 54)
  :ground           => ("Ground\nNe", 66)
  :weft             => ("Weft\nNe", 54)
  :ends             => ("Ends\nper cm", 58)
  :picks            => ("Picks\nper cm", 58)
  :loop_height      => ("Loop\nmm", 58)
  :border           => ("Flat border\ncm each", 92)
  :end_hem          => ("End hem\ncm each", 78)
  :side_hem         => ("Side hem\ncm each", 80)
  :length_shrinkage => ("Shrinkage\n% of length", 86)
  :width_shrinkage  => ("Shrinkage\n% of width", 86)
  :washing_loss     => ("Wash loss\n% of weight", 86)
  :hemming_loss     => ("Hem loss\n% of weight", 86)
}
