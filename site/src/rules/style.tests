import ./cell { Number }

const picks = Cell.measure(:picks)
const twenty_picks = Entry.number(Number { measure: :picks, steps: 20 })

test "a locked cell can't be typed in or opened until it's unlocked" {
  var style = Style(1, "Bath", 1)
  style.set_locked(picks, true)
  expect style.changed([:enter(twenty_picks)]) fails Refusal.locked(_)
  expect style.changed([:open(picks)]) fails Refusal.locked(_)
  style.set_locked(picks, false)
  expect style.changed([:enter(twenty_picks)]).towel.picks == 20
}

test "at most one cell is open, and typing in it closes it" {
  style = Style(1, "Bath", 1)
  expect style.changed([:enter(twenty_picks)]).open == :measure(:loop_height)
  expect style.changed([:open(picks)]).open == :measure(:picks)
  expect style.changed([:open(picks), :enter(twenty_picks)]).open == :nothing
  expect style.changed([:open(picks), :open(:weight)]) fails Refusal.two_open
  expect style.changed([:open(:quantity)]) fails Refusal.cannot_open(:quantity)
}
