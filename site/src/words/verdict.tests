import ../rules/allowances { Allowances }
import ../rules/cell { Cell }
import ../rules/helpers { test_loom }
import ../rules/style { Style }
import ../rules/towel { Measure }
import ./cell_text

// A bath towel on an ordinary loom, with these cells typed in.
fn plan_with(cells: [(Cell, Str)]) -> Plan {
  var style = Style(1, "Bath", 1)
  for (cell, typed) in cells {
    change = cell_text.read(cell, typed, :gsm, []) else panic("the test types it properly")
    style = style.changed([change])
  }

  Plan(style, test_loom, Allowances {})
}

test "a setting past either limit is refused, with the weight at the limit nearer the target" {
  (measure, past, lightest, heaviest) = each(
    (Measure.loop_height, "2.99", "3", "7"),
    (Measure.loop_height, "7.01", "3", "7"),
    (Measure.picks, "11", "12", "22"),
    (Measure.picks, "23", "12", "22"),
    (Measure.ends, "9", "10", "15"),
    (Measure.ends, "16", "10", "15"),
    (Measure.pile, "5", "24", "6"),
    (Measure.pile, "25", "24", "6"),
    (Measure.ground, "11/2", "48/2", "12/2"),
    (Measure.ground, "49/2", "48/2", "12/2"),
    (Measure.weft, "17/3", "72/3", "18/3"),
    (Measure.weft, "73/3", "72/3", "18/3"),
  )

  // The target is out of reach, so an open loop height can't make up for the setting.
  (target, limit) = each(("100", lightest), ("2000", heaviest))
  refused = plan_with([(:weight, target), (:measure(measure), past)])
  at_limit = plan_with([(:weight, target), (:measure(measure), limit)])
  start = if measure == :loop_height { "Refused: weighs " } else { "Refused: nearest " }
  nearest = brief(at_limit).strip_prefix(start) else panic("it's within the limits")
  moved = "{measure.label.lower_ascii()} {value_of(at_limit.style.towel, :measure(measure))}"
  expect brief(refused) == "Refused: {measure.label.lower_ascii()} past limit"
  expect reason(refused).starts_with("{measure.label} {past}")
  expect reason(refused)
    .ends_with(" Within them, the nearest achievable weight is {nearest}, with {moved}.")
}

// Loops of 3 to 7 mm give 402 to 624 gsm, and 4.76 mm gives 500.
test "the nearest weight for a setting past a limit may be well inside that limit" {
  for (target, nearest) in [("500", "500 gsm"), ("300", "402 gsm")] {
    refused = plan_with([(:weight, target), (:measure(:loop_height), "10")])
    expect reason(refused).contains("the nearest achievable weight is {nearest}")
  }

  // With the loop height open, 10 ends stop short of 700 gsm, but 14 reach it.
  refused = plan_with([(:weight, "700"), (:measure(:ends), "9")])
  expect reason(refused).contains("the nearest achievable weight is 700 gsm, with ends 14 per cm.")
}

test "a second setting that's past a limit is held there, and is named with the weight" {
  refused = plan_with([(:measure(:loop_height), "10"), (:measure(:ends), "9")])
  expect reason(refused).ends_with("is 500 gsm, with loop height 6.25 mm and ends 10 per cm.")
}

test "no weight is promised for a towel that's still too wide within the limits" {
  refused = plan_with([(:measure(:picks), "23"), (:measure(:width), "250")])
  expect reason(refused) == "Picks 23 per cm is outside its limits of 12 to 22 per cm."
}

// 18 picks give 513 gsm, which is 3.01% over 498.
test "a miss is never written as if it were within the tolerance" {
  refused = plan_with([(:measure(:loop_height), "5"), (:weight, "498")])
  expect headline(refused) == "Refused. As typed, it weighs 513 gsm."
  expect reason(refused)
    == "No cell is open. That's 3.1% over the target of 498 gsm, and the tolerance is 3%. "
      + "The nearest achievable weight is 498 gsm, with loop height 4.73 mm."
}

// The heaviest towel that the loom allows is 2,206.6 gsm.
test "a row with no open cell says when its target is past every limit" {
  refused = plan_with([
    (:weight, "2250"), (:measure(:loop_height), "7"), (:measure(:picks), "22"),
    (:measure(:ends), "15"), (:measure(:pile), "6"), (:measure(:ground), "6"),
    (:measure(:weft), "6"),
  ])
  expect headline(refused) == "Refused. As typed, it weighs 2,207 gsm."
  expect reason(refused)
    == "2,250 gsm is heavier than Test can make this towel by changing any one setting. "
      + "The nearest achievable weight is 2,207 gsm, as typed."
}

test "a size from gsm is refused before any other reason" {
  (size, name) = each((Measure.width, "width"), (Measure.length, "length"))
  other = each((Cell.measure(:picks), "30"), (Cell.measure(:width), "300"), (Cell.weight, "9000"))
  refused = plan_with([other, (:measure(size), "")])
  expect brief(refused) == "Refused: gsm can't set a size"
  expect reason(refused) == "Type the {name}, or give the weight in g or lb/doz."
  expect refused.shown(:measure(size)) is none and nearest_achievable(refused) is none
}

const border_weft = Cell.dobby(:border_weft)
const border_picks = Cell.dobby(:border_picks)

test "a border's cell may be at either limit and no further, even if the border is 0 cm" {
  (cell, at_limit, past) = each(
    (border_picks, "12", "11"),
    (border_picks, "60", "61"),
    (border_weft, "12/2", "11/2"),
    (border_weft, "24/1", "25/1"),
  )

  border = (Cell.measure(:border), each("0", "5"))
  expect brief(plan_with([border, (cell, at_limit)])) == "Makes 500 gsm"
  expect brief(plan_with([border, (cell, past)]))
    == "Refused: {cell_text.label(cell).lower_ascii()} past limit"
}

test "a setting is named first, then border picks, then border weft, then the size" {
  faults = [
    (Cell.measure(:weft), "30/1"), (border_picks, "70"), (border_weft, "30/1"),
    (Cell.measure(:length), "10"), (Cell.measure(:width), "250"),
  ]

  expect List.filled_by(5, first => brief(plan_with(faults[first..]))) == [
    "Refused: weft yarn past limit", "Refused: border picks past limit",
    "Refused: border weft past limit", "Refused: all border", "Refused: too wide",
  ]
}

test "the nearest weight takes each border cell at the limit that it passed, and names it" {
  expect reason(plan_with([(border_weft, "30/1"), (border_picks, "11")]))
    == "Border picks 11 per cm is outside its limits of 12 to 60 per cm. Within them, the nearest "
      + "achievable weight is 500 gsm, with border picks 12 per cm and border weft 24/1."

  // The target is out of reach, and the border isn't varied for it.
  refused = plan_with([(:weight, "2000"), (border_weft, "50/2")])
  nearest = brief(plan_with([(:weight, "2000"), (border_weft, "48/2")]))
      .strip_prefix("Refused: nearest ")
    else panic("it's within the limits")
  expect reason(refused)
    == "Border weft 50/2 is outside its limits of 12 to 48 Ne. Within them, the nearest achievable "
      + "weight is {nearest}, with border weft 48/2."
}

// With 20/2 at 60 picks per cm, loops of 4.34 mm give 500 gsm.
test "with no cell open, a border past a limit still gets the nearest that one setting gives" {
  border = [(border_weft, "20/2"), (border_picks, "70")]
  expect reason(plan_with(border + [(:measure(:loop_height), "4.34")]))
    .ends_with("is 500 gsm, with border picks 60 per cm.")
  expect reason(plan_with(border + [(:measure(:loop_height), each("6", "12"))]))
    .ends_with("is 500 gsm, with loop height 4.34 mm and border picks 60 per cm.")
}

test "no weight is promised for a border past a limit on a towel that's too wide as well" {
  expect reason(plan_with([(border_picks, "70"), (:measure(:width), "250")]))
    == "Border picks 70 per cm is outside its limits of 12 to 60 per cm."
}
