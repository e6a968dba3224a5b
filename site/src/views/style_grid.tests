import test_tabs { css, open_tab }
import ../helpers { cell, column, enter, open_all_columns, paste, shown }

with test_tabs

// The figures in these tests were worked out apart from the page, from the formulas in README.md.
test "the sample opens solved, with one style refused" {
  tab = open_tab("/")
  expect column(tab, "loop_height")
    == ["Solved: 4.76", "Solved: 4.71", "Solved: 3.73", "4.50", "4.00", "Solved: 7.00"]
  expect column(tab, "across") == ["3", "4", "5", "4", "3", ""]
  expect column(tab, "verdict") == [
    "Makes 500 gsm",
    "Makes 500 gsm",
    "Makes 54 g",
    "Makes 14.88 lb/doz",
    "Makes 550 gsm",
    "Refused: nearest 661 gsm",
  ]
}

test "every column shows its own cell" {
  tab = open_all_columns()
  expect tab.texts(css(".styles tbody tr", showing: "Harbor hand")) == [
    "Harbor hand Locked: 50 Locked: 90 500 gsm 18,000 16/1 20/2 14/1 12 18 4 same same 2.5 1.5 "
      + "6 8 7 1 Solved: 4.71 Air-jet 260 4 A Makes 500 gsm",
  ]
}

test "the borders and the losses have columns of their own, and a greater loss needs higher loops" {
  tab = open_tab("/")
  tab.click("Borders")
  expect tab.texts(css(".styles tbody tr", showing: "Harbor hand"))
    == ["Harbor hand Locked: 50 Locked: 90 500 gsm 4 same same 2.5 1.5 Solved: 4.71 Makes 500 gsm"]
  tab.click("Losses")
  expect tab.texts(css(".styles tbody tr", showing: "Harbor hand"))
    == ["Harbor hand Locked: 50 Locked: 90 500 gsm 6 8 7 1 Solved: 4.71 Makes 500 gsm"]
  enter(tab, "Harbor bath", "washing_loss", "10%")
  expect shown(tab, "Harbor bath", "loop_height") == "Solved: 5.06"
}

test "the largest count of pieces shows whole, locked or not" {
  tab = open_tab("/")
  tab.resize(each(390, 1280), 800)
  tab.double_click(cell("Harbor hand", "quantity"))
  tab.type(css(".styles td input"), "10000000")
  expect not tab.overflows_horizontally(css(".styles td input"))
  tab.press("enter")
  tab.click(cell("Harbor hand", "quantity"))
  for expected in ["10,000,000", "Locked: 10,000,000"] {
    expect shown(tab, "Harbor hand", "quantity") == expected
    expect not tab.overflows_horizontally(css(".styles td:has(.field-quantity)"))
    tab.press("f4")
  }
}

test "a new weight moves the loop height, until that reaches the loom's limit" {
  tab = open_tab("/")
  enter(tab, "Harbor bath", "weight", "513")
  expect shown(tab, "Harbor bath", "loop_height") == "Solved: 5.00"
  enter(tab, "Harbor bath", "weight", "625")
  expect shown(tab, "Harbor bath", "verdict") == "Refused: nearest 624 gsm"
  expect shown(tab, "Harbor bath", "weight") == "625 gsm"
  enter(tab, "Harbor bath", "loom", "Rapier 340")
  expect shown(tab, "Harbor bath", "verdict") == "Makes 625 gsm"
  tab.reload()
  expect shown(tab, "Harbor bath", "loom") == "Rapier 340"
}

test "a bare number keeps the row's unit of weight" {
  tab = open_tab("/")
  enter(tab, "Harbor face", "weight", "60.5")
  enter(tab, "Hotel bath", "weight", "16")
  expect column(tab, "weight")[2..4] == ["60.5 g", "16.00 lb/doz"]
}

test "a typed setting past the loom's limit is marked, and the hint gives the limit" {
  tab = open_tab("/")
  enter(tab, "Harbor face", "picks", "21")
  expect shown(tab, "Harbor face", "verdict") == "Refused: picks past limit"
  expect shown(tab, "Harbor face", "loop_height") == "Solved: ?"
  expect tab.texts(css(".at-fault")) == ["21"]
  tab.click(cell("Harbor face", "picks"))
  expect tab.has_text(css(".hint"), "Rapier 220 allows 12 to 20 per cm.")
}

test "a paste with one bad cell changes nothing, and says which" {
  tab = open_tab("/")
  paste(tab, "Harbor bath", "ends", "13\t19\n13\t19.5")
  expect tab.has_text(css(".styles"), "In Harbor hand, Picks per cm: must be a whole number")
  expect column(tab, "ends")[..2] == ["12", "12"]
  paste(tab, "Harbor bath", "ends", "13\t19\n14\t20")
  expect column(tab, "ends")[..2] == ["13", "14"] and column(tab, "picks")[..2] == ["19", "20"]
}

test "a mistake stays in its cell to be mended, and Escape leaves the cell as it was" {
  tab = open_tab("/")
  enter(tab, "Harbor bath", "picks", "18.5")
  expect tab.has_text(css(".styles"), "must be a whole number from 5 to 40")
  expect tab.value(css(".styles input")) == "18.5"
  tab.press("escape")
  expect shown(tab, "Harbor bath", "picks") == "18" and tab.is_disabled("Undo")
}

test "pieces with a stray comma are turned down, typed or pasted" {
  tab = open_tab("/")
  for text in ["0,500", "1,2,000"] {
    enter(tab, "Harbor hand", "quantity", text)
    expect tab.has_text(css(".styles"), "must be a whole number")
    tab.press("escape")
    paste(tab, "Harbor hand", "quantity", text)
    expect tab.has_text(css(".styles"), "In Harbor hand, Pieces: must be a whole number")
    expect shown(tab, "Harbor hand", "quantity") == "18,000"
  }
}
