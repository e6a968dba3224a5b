import ./cell { Cell }
import ./helpers { with_one_style }
import ./weight { Unit, Weight }

type Ordinary = Int where 1 <= it <= 3000

test "a missed target can always be changed to the weight shown, whichever cell is open" (
  open: Measure?,
  steps: Ordinary,
  unit: Unit,
) {
  var (sheet, id) = with_one_style()
  choice: Change = if open is some(measure) {
    :open(Cell.measure(measure))
  } else {
    :enter(sheet.styles[0].entry(:measure(:loop_height)))
  }

  sheet.change_style(id, [choice, :enter(:weight(Weight { steps, unit }))])
  plan = sheet.plans()[0]
  idea: Idea = if open is none { :accept_as_typed } else { :accept_nearest }
  offers = remedies(sheet, plan).filter(remedy => remedy.idea == idea)
  has_no_weight = open is some(:width | :length) and unit == :gsm
  expect offers.map(remedy => some(remedy.plan.style.target))
    == if plan.made() is none and not has_no_weight { [plan.result_weight()] } else { [] }
}
