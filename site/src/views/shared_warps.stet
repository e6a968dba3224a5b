// The styles that can share their lengthwise threads, and the beams that each needs.
import fields
import extra/data_table
import ../rules/run { Run }
import ../rules/warps { Warp, have_same_beams, mark, warp_of }
import ../words/figures { letter, yarn_text }
import ../worksheet
import ./columns { figure, plain }
import ./yarn_order { LeftOut }

data BeamRow {
  id: Int,
  name: Text,
  loom: Text,
  pile_ends: Text,
  pile_meters: Text,
  ground_ends: Text,
  ground_meters: Text,
  same_beams: Text,
}

BeamRow is fields.Fields

const beam_columns = [
  plain("name", "Style", width: 170),
  plain("loom", "Loom", width: 120),
  figure("pile_ends", "Pile beam\nends", width: 110),
  figure("pile_meters", "Pile length\nm", width: 110),
  figure("ground_ends", "Ground beam\nends", width: 120),
  figure("ground_meters", "Ground length\nm", width: 120),
  plain("same_beams", "Off the same beams as", width: 220),
]

pub view SharedWarps() {
  live alone = worksheet.runs.filter(run => mark(run, worksheet.warps) is none)

  <LeftOut/>
  if worksheet.runs.is_empty() { <p class="empty">"No style can be made yet."</p> }
  <div class="panels">
    for index, warp in worksheet.warps key index {
      <section class="panel warp">
        <header><h3><WarpMark index={index}/>" {describe(warp)}"</h3></header>
        <Beams
          runs={worksheet.runs.filter(run => warp_of(run) == warp)}
          label="Warp {letter(index)}"
        />
      </section>
    }
    if not @alone.is_empty() {
      <section class="panel alone">
        <header><h3>"On a warp of their own"</h3></header>
        <Beams runs={@alone} label="Styles on a warp of their own"/>
      </section>
    }
  </div>
  <p class="note">
    "Styles with the same pile yarn, ground yarn and ends per centimeter get the same letter, and "
    "can be warped and sized as one lot. Those that also have the same loom and the same ends on "
    "each beam can follow one another with nothing redrawn. Lengths don't include waste."
  </p>
}

pub view WarpMark(index: Int) {
  <span class="badge warp-mark hue-{index % 6 + 1}">{letter(index)}</span>
}

view Beams(runs: [Run], label: Str) {
  live rows = runs.map(run => row_for(run, runs))
  live table = data_table.table(@rows, row => "{row.id}", beam_columns, is_paged: false)

  <data_table.Table table={@table} label={label} class="report" cards={false}/>
}

fn describe(warp: Warp) -> Text {
  "{yarn_text(warp.pile)} pile and {yarn_text(warp.ground)} ground, at {warp.ends} ends per cm"
}

fn row_for(run: Run, others: [Run]) -> BeamRow {
  partners = others.filter(other => other.id != run.id and have_same_beams(run, other))
  BeamRow {
    id: run.id,
    name: run.name,
    loom: run.loom,
    pile_ends: run.pile_ends().with_commas(),
    pile_meters: run.pile_meters().with_commas(),
    ground_ends: run.ground_ends().with_commas(),
    ground_meters: run.ground_meters().with_commas(),
    same_beams: if partners.is_empty() {
      "–"
    } else {
      partners.map(other => other.name).join(", ")
    },
  }
}
