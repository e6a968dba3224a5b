// A towel's size and weight at each stage, with a drawing of it at each to the same scale.
import fields
import extra/data_table
import ../rules/allowances { Allowances }
import ../rules/stages { Stage, Step, stages }
import ../rules/towel { Towel }
import ../words/figures { percent }
import ./columns { figure, plain }

data StageRow { stage: Text, loss: Text, width: Text, length: Text, weight: Text }
StageRow is fields.Fields

const stage_columns = [
  plain("stage", "Stage"),
  plain("loss", "Loses"),
  figure("width", "Width\ncm"),
  figure("length", "Length\ncm"),
  figure("weight", "Weight\ng"),
]

pub view StageTable(towel: Towel, mill: Allowances) {
  live found = stages(towel, mill)
  live rows = @found.map(stage => row_for(stage, towel, mill))
  live table = data_table.table(@rows, row => row.stage, stage_columns)

  <section class="panel stages">
    <h3>"Shrinkage, stage by stage"</h3>
    <div class="drawing-and-table">
      <Outlines stages={@found} towel={towel}/>
      <data_table.Table table={@table} label="Stages" class="report" cards={false}/>
    </div>
  </section>
}

fn row_for(stage: Stage, towel: Towel, mill: Allowances) -> StageRow {
  StageRow {
    stage: stage.step.label,
    loss: loss_before(stage.step, towel, mill),
    width: figures.centimeters(stage.width),
    length: figures.centimeters(stage.length),
    weight: figures.grams(stage.weight),
  }
}

fn loss_before(step: Step, towel: Towel, mill: Allowances) -> Text {
  match step {
    :reed => ""
    :greige => "{percent(mill.draw_in)} draw-in, {percent(mill.take_up)} take-up"
    :washed => "{percent(towel.width_shrinkage)} width, {percent(towel.length_shrinkage)} length, "
      + "{percent(towel.washing_loss)} weight"
    :hemmed => "Four hems, {percent(towel.hemming_loss)} weight"
  }
}

// The drawing is in millimeters, about the towel's center.
view Outlines(stages: [Stage], towel: Towel) {
  live width = stages[0].width / 1000
  live length = stages[0].length / 1000
  live hemmed = stages[3].length / 1000

  <svg
    class="outlines"
    viewBox="{-@width / 2} {-@length / 2} {@width} {@length}"
    role="img"
    aria-label="The towel at each stage, one inside another"
  >
    for stage in stages {
      (across, along) = (stage.width / 1000, stage.length / 1000)
      <rect
        class="stage-{stage.step.name}"
        x={-across / 2}
        y={-along / 2}
        width={across}
        height={along}
      />
    }
    // Each border lies next to its hem, which is turned under at the end of the hemmed towel.
    for side in [-1, 1] {
      (across, border) = (towel.width.units, towel.border.units)
      top = if side < 0 { -@hemmed / 2 } else { -@hemmed / 2 + @hemmed - border }
      <rect class="border" x={-across / 2} y={top} width={across} height={border}/>
    }
  </svg>
}
