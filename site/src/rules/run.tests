import ./cell { Entry, Number }
import ./helpers { test_loom }
import ./loom { Loom }
import ./style { Change, Style }
import ./towel { Measure }

fn typed(measure: Measure, steps: Int) -> Change { :enter(Entry.number(Number { measure, steps })) }

// In exact fractions, 6,000 rows of five take 994,870.0 g of pile, 391,018.7 g of ground and
// 395,756.7 g of weft. The weft was once 476 g short, so with no waste the loom would have run out.
test "with no waste allowed, the order still reaches the last row" {
  face_cloth = Style(1, "Face", 1).changed([
    typed(:width, 330),
    typed(:length, 330),
    typed(:border, 0),
    typed(:loop_height, 373),
    :enter(:quantity(30_000)),
    :open(:weight),
  ])

  loom = Loom { ..test_loom, reed: 220 }
  plan = Plan(face_cloth, loom, Allowances { warp_waste: 0, weft_waste: 0 })
  run = run_of(plan) else panic("it's within the limits")
  expect run.rows() == 6000 and run.layout.across == 5

  // Each row is rounded up by about a milligram at most.
  expect 994_870 <= run.grams(:pile) <= 994_877
  expect 391_019 <= run.grams(:ground) <= 391_026
  expect 395_757 <= run.grams(:weft) <= 395_764
}
