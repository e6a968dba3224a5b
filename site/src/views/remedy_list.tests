import test_tabs { css, open_tab }
import ../helpers {
  cell, clear, enter, give_border, open_all_columns, open_mill, set_loom, shown, shown_in,
}

with test_tabs

const titles = css(".remedies strong")
const promises = css(".remedies small")
const bring_within = css(".remedies strong", text: "Bring it within the limits")

test "each way out of a refusal does what it says" {
  tab = open_tab("/")
  tab.click(cell("Spa sheet", "name"))
  offers = tab.texts(promises)
  expect tab.texts(titles) == [
    "Solve for picks", "Solve for ends", "Solve for pile yarn", "Solve for ground yarn",
    "Solve for weft yarn", "Move to Rapier 340", "Accept the nearest weight",
  ]
  for i, title in tab.texts(titles) {
    tab.click(css(".remedies strong", text: title))
    expect tab.texts(css(".verdict > p strong")) == [offers[i]] and tab.count(titles) == 0
    tab.click("Undo")
  }

  expect offers[0] == "Picks 19 per cm makes 689 gsm."
  expect offers[6] == "Loop height 7.00 mm makes 661 gsm."
}

test "a target that's too light can only be changed to the nearest weight" {
  tab = open_tab("/")
  enter(tab, "Harbor bath", "weight", "300")
  tab.click(cell("Harbor bath", "name"))
  expect tab.texts(titles) == ["Accept the nearest weight"]
  expect tab.texts(promises) == ["Loop height 3.00 mm makes 402 gsm."]
  tab.click(titles)
  expect shown_in(tab, "Harbor bath", ["weight", "loop_height", "verdict"])
    == ["402 gsm", "Solved: 3.00", "Makes 402 gsm"]
}

test "a way out keeps a setting's answer, even though it was refused" {
  tab = open_tab("/")
  tab.click(cell("Spa sheet", "name"))
  tab.click(css(".remedies strong", text: "Solve for picks"))
  expect shown_in(tab, "Spa sheet", ["loop_height", "picks", "verdict"])
    == ["7.00", "Solved: 19", "Makes 689 gsm"]
}

test "a way out puts back a loss whose answer was refused, and promises what it then gives" {
  tab = open_all_columns()
  clear(tab, "Harbor bath", "washing_loss")
  enter(tab, "Harbor bath", "weight", "560")
  expect shown_in(tab, "Harbor bath", ["washing_loss", "verdict"])
    == ["Solved: 0", "Refused: nearest 537 gsm"]
  tab.click(cell("Harbor bath", "name"))
  expect tab.texts(promises)[0] == "Loop height 5.85 mm makes 560 gsm."
  tab.click(css(".remedies strong", text: "Solve for loop height"))
  expect shown_in(tab, "Harbor bath", ["washing_loss", "loop_height"]) == ["7", "Solved: 5.85"]
}

test "nothing is offered that would change a locked cell" {
  tab = open_tab("/")
  tab.click(cell("Spa sheet", "weight"))
  for _ in 0..5 { tab.press("shift+right") }
  tab.click("Lock")
  expect tab.texts(titles) == ["Solve for picks", "Move to Rapier 340"]
}

test "a setting that's typed past a limit shows the nearest weight within it" {
  tab = open_tab("/")
  enter(tab, "Hotel pool", "loop_height", "10")
  tab.click(cell("Hotel pool", "name"))
  expect tab.has_text(
    css(".verdict > p"),
    "Loop height 10.00 mm is outside its limits of 3.00 to 9.00 mm.",
  )

  // It's 938.501 in exact fractions, and just under the half in whole milligrams.
  expect tab.has_text(
    css(".verdict > p"),
    "Within them, the nearest achievable weight is 938 gsm, with loop height 9.00 mm.",
  )

  // The weight is open, so its old target mustn't be solved for.
  expect tab.texts(titles) == ["Bring it within the limits"]
  expect tab.texts(promises) == ["Then it weighs 938 gsm."]
  tab.click(bring_within)
  expect shown(tab, "Hotel pool", "loop_height") == "9.00"
}

test "a way out says \"as typed\" only if it leaves the towel as typed" {
  tab = open_tab("/")
  enter(tab, "Harbor bath", "weight", "620")
  enter(tab, "Harbor bath", "loop_height", "7.1")
  tab.click(cell("Harbor bath", "name"))
  expect tab.texts(titles)
    == ["Bring it within the limits", "Solve for loop height", "Move to Rapier 340"]
  expect tab.texts(promises) == [
    "Then it weighs 624 gsm.",
    "Loop height 6.93 mm makes 620 gsm.",
    "As typed, it weighs 629 gsm.",
  ]
}

test "border picks are brought to their limit, unless they're locked" {
  tab = open_all_columns()
  give_border(tab, "Harbor bath", "20/2", "70")
  tab.click(cell("Harbor bath", "border_picks"))
  expect tab.has_text(css(".verdict > p"), "weight is 500 gsm, with border picks 60 per cm.")
  tab.click(bring_within)
  expect shown_in(tab, "Harbor bath", ["border_picks", "loop_height"]) == ["60", "Solved: 4.34"]
  tab.click("Undo")
  tab.click(cell("Harbor bath", "border_picks"))
  tab.click("Lock")
  expect tab.count(titles) == 0
  clear(tab, "Harbor bath", "border_picks")
  expect shown(tab, "Harbor bath", "border_picks") == "Locked: 70"
}

test "border picks that are past one loom's limit can move to a loom that allows them" {
  tab = open_mill()
  set_loom(tab, 2, 8, "80")
  for step in ["Borders", "Loom card"] { tab.click(step) }
  give_border(tab, "Harbor bath", "20/2", "70")
  tab.click(cell("Harbor bath", "border_weft"))
  expect tab.texts(css(".hint"))[0].ends_with("Air-jet 260 allows 12 to 48 Ne.")
  expect tab.texts(titles) == ["Bring it within the limits", "Move to Rapier 340"]
  expect tab.texts(promises)
    == ["Loop height 4.34 mm makes 500 gsm.", "Loop height 4.25 mm makes 500 gsm."]
}

test "a border weft is brought to its limit" {
  tab = open_all_columns()
  give_border(tab, "Harbor bath", "30/1", "50")
  expect shown(tab, "Harbor bath", "verdict") == "Refused: border weft past limit"
  tab.click(cell("Harbor bath", "border_weft"))
  tab.click(bring_within)
  expect shown_in(tab, "Harbor bath", ["border_weft", "border_picks", "loop_height"])
    == ["24/1", "50", "Solved: 4.69"]
  enter(tab, "Harbor bath", "border_picks", "11")
  expect shown(tab, "Harbor bath", "verdict") == "Refused: border picks past limit"
}

test "with the weight open, one way out brings back the border and any setting too" {
  tab = open_all_columns()
  enter(tab, "Hotel pool", "border", "8")
  give_border(tab, "Hotel pool", "20/2", "90")
  tab.click(cell("Hotel pool", "name"))
  expect shown(tab, "Hotel pool", "weight") == "Solved: ?"
  expect tab.texts(promises) == ["Then it weighs 552 gsm."]
  enter(tab, "Hotel pool", "picks", "30")
  tab.click(cell("Hotel pool", "name"))
  expect tab.has_text(css(".verdict > p"), "with picks 24 per cm and border picks 60 per cm.")
  tab.click(bring_within)
  expect shown_in(tab, "Hotel pool", ["picks", "border_picks"]) == ["24", "60"]
}
