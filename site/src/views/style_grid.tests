import test_tabs { css, open_tab }
import ../helpers { cell, clear, column, enter, paste, shown }

with test_tabs

// The figures in these tests were worked out apart from the page, from the formulas in README.md.
test "the sample opens solved, with one style refused" {
  tab = open_tab("/")
  expect column(tab, "loop_height")
    == ["Solved: 4.76", "Solved: 4.71", "Solved: 3.73", "4.50", "4.00", "Solved: 7.00"]
  expect column(tab, "across") == ["3", "4", "5", "4", "3", ""]
  expect column(tab, "verdict") == [
    "Makes 500 gsm",
    "Makes 500 gsm",
    "Makes 54 g",
    "Makes 14.88 lb/doz",
    "Makes 550 gsm",
    "Refused: nearest 661 gsm",
  ]
}

test "a new weight moves the loop height, until that reaches the loom's limit" {
  tab = open_tab("/")
  enter(tab, "Harbor bath", "weight", "513")
  expect shown(tab, "Harbor bath", "loop_height") == "Solved: 5.00"
  enter(tab, "Harbor bath", "weight", "625")
  expect shown(tab, "Harbor bath", "verdict") == "Refused: nearest 624 gsm"
  expect shown(tab, "Harbor bath", "weight") == "625 gsm"
  enter(tab, "Harbor bath", "loom", "Rapier 340")
  expect shown(tab, "Harbor bath", "verdict") == "Makes 625 gsm"
  tab.reload()
  expect shown(tab, "Harbor bath", "loom") == "Rapier 340"
}

test "clearing a cell leaves it open, and the last open cell keeps its answer" {
  tab = open_tab("/")
  clear(tab, "Harbor bath", "picks")
  enter(tab, "Harbor bath", "weight", "540")
  expect shown(tab, "Harbor bath", "loop_height") == "4.76"
  expect shown(tab, "Harbor bath", "picks") == "Solved: 20"
}

test "the losses have columns of their own, and a greater one needs higher loops" {
  tab = open_tab("/")
  tab.click("Borders and losses")
  expect tab.texts(css(".styles tbody tr", showing: "Harbor hand"))
    == ["Harbor hand Locked: 50 Locked: 90 500 gsm 4 2.5 1.5 6 8 7 1 Solved: 4.71 4 Makes 500 gsm"]
  enter(tab, "Harbor bath", "washing_loss", "10%")
  expect shown(tab, "Harbor bath", "loop_height") == "Solved: 5.06"
}

test "a paste with one bad cell changes nothing, and says which" {
  tab = open_tab("/")
  paste(tab, "Harbor bath", "ends", "13\t19\n13\t19.5")
  expect tab.has_text(css(".toast"), "Harbor hand: Picks must be a whole number")
  expect column(tab, "ends")[..2] == ["12", "12"]
  paste(tab, "Harbor bath", "ends", "13\t19\n14\t20")
  expect column(tab, "ends")[..2] == ["13", "14"] and column(tab, "picks")[..2] == ["19", "20"]
}

test "two cells of a row can't be cleared at once, and nor can its pieces" {
  tab = open_tab("/")
  tab.click(cell("Harbor bath", "ends"))
  tab.press("shift+right")
  tab.press("delete")
  expect tab.has_text(css(".toasts"), "Only one cell in a row can be left open.")
  clear(tab, "Harbor bath", "quantity")
  expect tab.has_text(css(".toasts"), "Pieces can't be left open.")
  expect shown(tab, "Harbor bath", "loop_height") == "Solved: 4.76"
}
