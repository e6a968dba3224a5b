// A centimeter and a half of the terry, cut lengthwise and drawn to scale.
import ../rules/towel { Towel, Yarn }
import ../rules/weave { picks_per_loop }
import ../words/verdict

// The drawing is in millimeters, with the cloth along y = 0.
const length = 15.0

pub view LoopSection(towel: Towel) {
  live height = F64(towel.loop_height.units) / 100.0
  live height_text = verdict.value_of(towel, :measure(:loop_height))
  live spacing = 10.0 / F64(towel.picks)
  live picks = towel.picks * 3 / 2

  // The frame keeps its scale for ordinary loops, so that two styles can be compared by eye.
  live reach = max(@height, 7.0) + 0.5

  <section class="panel section">
    <h3>"The loops, to scale"</h3>
    <svg
      viewBox="-0.5 {-@reach} 20 {2.0 * @reach}"
      role="img"
      aria-label="Loops of {@height_text} on both faces of the cloth"
    >
      for face in [1.0, -1.0] key face > 0.0 {
        <path
          class="pile"
          class.back={face > 0.0}
          d={loops(@picks / picks_per_loop, @spacing, face * @height)}
          stroke-width={diameter(towel.pile)}
        />
        <path
          class="ground"
          d={wave(@picks, @spacing, face)}
          stroke-width={diameter(towel.ground)}
        />
      }
      for pick in 0..@picks {
        <circle
          class="weft"
          cx={(F64(pick) + 0.5) * @spacing}
          cy="0"
          r={diameter(towel.weft) * 0.6}
        />
      }
      <path class="rule" d="M{length + 0.5} 0 h0.6 m-0.3 0 v{-@height} m-0.3 0 h0.6"/>
      <text x={length + 1.2} y={-@height / 2.0}>{@height_text}</text>
    </svg>
    <ul class="legend" aria-label="Threads">
      <li><span class="swatch pile"></span>"Pile"</li>
      <li><span class="swatch ground"></span>"Ground"</li>
      <li><span class="swatch weft"></span>"Weft"</li>
    </ul>
  </section>
}

// By Peirce's rule, a cotton yarn is 1/(28√Ne) of an inch across.
fn diameter(yarn: Yarn) -> F64 { 25.4 / 28.0 / (F64(yarn.count) / F64(yarn.plies)).sqrt() }

// A pile thread runs under the picks, and rises in a loop between one set of three and the next.
fn loops(count: Int, spacing: F64, height: F64) -> Text {
  step = spacing * F64(picks_per_loop)
  (foot, neck, bulge) = (step * 0.4, step * 0.1, step * 0.6)
  up = "c0 {height * 0.3} {-bulge} {height} {neck} {height}"
  down = "c{neck + bulge} 0 {neck} {-height * 0.7} {neck} {-height}"
  "M0 0" + " h{foot} {up} {down} h{foot}".repeat(count)
}

// A ground thread goes over one pick and under the next.
fn wave(picks: Int, spacing: F64, side: F64) -> Text {
  "M0 0 q{spacing / 2.0} {side * 0.5} {spacing} 0" + " t{spacing} 0".repeat(picks - 1)
}
