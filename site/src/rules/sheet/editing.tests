import ../cell { Number }
import ../helpers { with_one_style }
import ../weight { Weight }

test "the cell that was open keeps its answer when another is opened" {
  var (sheet, id) = with_one_style()
  sheet.change_style(id, [:open(:measure(:picks))])
  expect sheet.styles[0].towel.loop_height == 4.76
  expect sheet.plans()[0].made()?.picks == 18
}

test "a value that's entered in the open cell wins over its answer" {
  var (sheet, id) = with_one_style()
  loop_height = Entry.number(Number { measure: :loop_height, steps: 500 })
  sheet.change_style(id, [:enter(loop_height), :open(:weight)])
  expect sheet.plans()[0].result_weight()?.steps == 513
}

const thirty_picks = Change.enter(:number(Number { measure: :picks, steps: 30 }))

test "while the open weight shows ?, another cell opens only along with a weight" {
  var (sheet, id) = with_one_style()
  sheet.change_style(id, [:open(:weight), thirty_picks])
  sheet.change_style(id, [:open(:weight)])
  picks = Change.open(:measure(:picks))
  expect sheet.change_style(id, [picks]) fails Refusal.needs_weight
  expect sheet.change_style(id, [picks, thirty_picks]) fails Refusal.needs_weight
  weight = Change.enter(:weight(Weight { steps: 534, unit: :gsm }))
  sheet.change_style(id, each([weight, picks], [picks, weight]))
  expect sheet.plans()[0].style.target.steps == 534 and sheet.styles[0].open == :measure(:picks)
}

test "a change that touches a locked cell is refused for that, before it needs a weight" {
  var (sheet, id) = with_one_style()
  sheet.change_style(id, [:open(:weight), thirty_picks])
  sheet.set_locked(id, :measure(:picks), true)
  expect sheet.change_style(id, [:open(:measure(:picks))]) fails Refusal.locked(_)
}

test "a setting that's cleared again stays open, with its answer as the value to go back to" {
  var (sheet, id) = with_one_style()
  sheet.change_style(id, [:open(:measure(:loop_height))])
  expect sheet.styles[0].open == :measure(:loop_height)
    and sheet.styles[0].towel.loop_height == 4.76
}

test "any other open cell that shows ? goes back to its old value" {
  var (sheet, id) = with_one_style()
  sheet.change_style(id, [thirty_picks])
  expect sheet.plans()[0].shown(:measure(:loop_height)) is none
  sheet.change_style(id, [:open(:measure(:picks))])
  expect sheet.styles[0].towel.loop_height == 5
}

test "a loss goes back to what it was before it was opened, however often it's cleared" {
  var (sheet, id) = with_one_style()
  loss = Change.open(:measure(:washing_loss))
  for (steps, is_made) in [(540, true), (600, false)] {
    sheet.change_style(id, [:enter(:number(Number { measure: :loop_height, steps: 500 })), loss])
    sheet.change_style(id, [:enter(:weight(Weight { steps, unit: :gsm }))])
    expect (sheet.plans()[0].made() is not none) == is_made
    sheet.change_style(id, [loss])
  }

  sheet.change_style(id, [:open(each(Cell.weight, Cell.measure(:picks)))])
  expect sheet.styles[0].towel.washing_loss == 7
}
