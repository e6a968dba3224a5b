// What each cell means, for the line under the grid.
import ../rules/cell { Cell }
import ../rules/loom { limited_cells }
import ../rules/plan { Plan }
import ../rules/towel { Dobby, Measure, TowelCell }
import ./figures

pub fn hint(plan: Plan, cell: Cell) -> Text {
  match cell {
    :name => "Type over any cell. Clear one to leave it open, and the page solves for it."
    :weight => "The finished weight, as 500 gsm, 490 g a towel or 13 lb/doz."
    :quantity => "How many finished towels the buyer wants."
    :loom => "The loom that weaves this style. Its limits are under Looms and allowances."
    :measure(measure) => with_limits(meaning(measure), plan, :measure(measure))
    :dobby(dobby) => with_limits(dobby_meaning(dobby), plan, :dobby(dobby))
  }
}

fn with_limits(text: Str, plan: Plan, cell: TowelCell) -> Text {
  if not limited_cells.has(cell) { return text }
  "{text} {plan.job.loom.name} allows {limits(plan, cell)}."
}

pub fn limits(plan: Plan, cell: TowelCell) -> Text {
  (least, most) = plan.job.loom.limits(cell, plan.style.towel)
  "{figures.number(cell, least)} to {figures.number_with_unit(cell, most)}"
}

table meaning(measure: Measure) -> Str {
  :width or :length => "The finished size, after washing and hemming. For inches, type 27 in."
  :pile             => "The yarn for the loops. A higher count is thinner."
  :ground           => "The lengthwise yarn that holds the loops. 20/2 is two plies of Ne 20."
  :weft             => "The crosswise yarn. A higher count is thinner."
  :ends             => "Ground threads in each centimeter of reed, and as many pile threads."
  :picks            => "Crosswise threads in each centimeter of cloth off the loom."
  :loop_height      => "How far each loop stands up from the cloth."
  :border           => "The band with no loops at each end of the finished towel."
  :end_hem          => "The flat cloth that's turned under at each end."
  :side_hem         => "The flat cloth that's turned under at each side."
  :length_shrinkage => "How much shorter the cloth comes out of washing and dyeing."
  :width_shrinkage  => "How much narrower the cloth comes out of washing and dyeing."
  :washing_loss     => "The weight that washes out, as sizing, wax and lint."
  :hemming_loss     => "The weight that's trimmed off in cutting and hemming."
}

table dobby_meaning(dobby: Dobby) -> Str {
  :border_weft  => "A dobby border's own yarn. Clear it for the same as the terry's."
  :border_picks => "A dobby border's picks in each centimeter. Clear it for the same as the terry's."
}
