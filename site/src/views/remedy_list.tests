import test_tabs { css, open_tab }
import ../helpers { cell, enter, shown }

with test_tabs

const titles = css(".remedies strong")
const promises = css(".remedies small")

test "each way out of a refusal does what it says" {
  tab = open_tab("/")
  tab.click(cell("Spa sheet", "name"))
  offers = tab.texts(promises)
  expect tab.texts(titles) == [
    "Solve for picks", "Solve for ends", "Solve for pile yarn", "Solve for ground yarn",
    "Solve for weft yarn", "Move to Rapier 340", "Accept the nearest weight",
  ]
  for i, title in tab.texts(titles) {
    tab.click(css(".remedies strong", text: title))
    expect tab.texts(css(".verdict > p strong")) == [offers[i]] and tab.count(titles) == 0
    tab.click("Undo")
  }

  expect offers[0] == "Picks 19 per cm makes 689 gsm."
  expect offers[6] == "Loop height 7.00 mm makes 661 gsm."
}

test "nothing is offered that would change a locked cell" {
  tab = open_tab("/")
  tab.click(cell("Spa sheet", "weight"))
  for _ in 0..5 { tab.press("shift+right") }
  tab.click("Lock")
  expect tab.texts(titles) == ["Solve for picks", "Move to Rapier 340"]
}

test "a setting that's typed past a limit shows the nearest weight within it" {
  tab = open_tab("/")
  enter(tab, "Hotel pool", "loop_height", "10")
  tab.click(cell("Hotel pool", "name"))
  expect tab.has_text(
    css(".verdict > p"),
    "Loop height 10.00 mm is outside its limits of 3.00 to 9.00 mm.",
  )

  // It's 938.501 in exact fractions, and just under the half in whole milligrams.
  expect tab.has_text(
    css(".verdict > p"),
    "Within them, the nearest achievable weight is 938 gsm, with loop height 9.00 mm.",
  )

  // The weight is open, so its old target mustn't be solved for.
  expect tab.texts(titles) == ["Bring it within the limits"]
  expect tab.texts(promises) == ["Then it weighs 938 gsm."]
  tab.click(css(".remedies strong", text: "Bring it within the limits"))
  expect shown(tab, "Hotel pool", "loop_height") == "9.00"
}

test "a way out says \"as typed\" only if it leaves the towel as typed" {
  tab = open_tab("/")
  enter(tab, "Harbor bath", "weight", "620")
  enter(tab, "Harbor bath", "loop_height", "7.1")
  tab.click(cell("Harbor bath", "name"))
  expect tab.texts(titles)
    == ["Bring it within the limits", "Solve for loop height", "Move to Rapier 340"]
  expect tab.texts(promises) == [
    "Then it weighs 624 gsm.",
    "Loop height 6.93 mm makes 620 gsm.",
    "As typed, it weighs 629 gsm.",
  ]
}
