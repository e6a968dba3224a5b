import test_tabs { BrowserTab, css, open_tab }
import ../helpers { cell, column, enter, paste, shown }

with test_tabs

test "a new style is solved at once, and is ready to be named" {
  tab = open_tab("/")
  tab.click("Add style")
  expect shown(tab, "Style 7", "loop_height") == "Solved: 4.76"
  tab.press("B")
  tab.press("enter")
  expect column(tab, "name").last() == "B"
}

test "a copy goes below its style, and Remove takes every row that's selected" {
  tab = open_tab("/")
  tab.click(cell("Harbor hand", "picks"))
  tab.click("Duplicate")
  expect column(tab, "name")[1..4] == ["Harbor hand", "Harbor hand copy", "Harbor face"]
  tab.press("shift+down")
  tab.click("Remove")
  expect column(tab, "name")
    == ["Harbor bath", "Harbor hand", "Hotel bath", "Hotel pool", "Spa sheet"]
  expect tab.has_text(css(".toasts"), "Removed 2 styles.")
}

test "an empty sheet says what to do" {
  tab = open_tab("/")
  for _ in 0..6 { tab.click("Remove") }
  expect tab.has_text(css(".styles"), "There are no styles yet.")
  expect tab.is_disabled("Remove") and tab.is_disabled("Duplicate")
  tab.click("Add style")
  expect column(tab, "name") == ["Style 1"]
}

test "a locked cell isn't changed by typing, clearing, pasting or solving" {
  tab = open_tab("/")
  tab.click(cell("Harbor bath", "picks"))
  tab.click("Lock")
  expect tab.is_disabled("Solve for this cell")
  for key in ["9", "enter", "delete"] { tab.press(key) }
  expect tab.has_text(css(".toasts"), "Picks is locked.")
  paste(tab, "Harbor bath", "ends", "13\t20")
  enter(tab, "Harbor bath", "weight", "900")
  tab.reload()
  expect shown(tab, "Harbor bath", "picks") == "Locked: 18"
  tab.click(cell("Harbor bath", "picks"))
  tab.press("f4")
  tab.click("Solve for this cell")
  expect shown(tab, "Harbor bath", "picks") == "Solved: 22"
}

test "a block is locked as one, all but its open cells" {
  tab = open_tab("/")
  tab.click(cell("Harbor face", "picks"))
  tab.press("shift+down")
  tab.press("shift+right")
  tab.click("Lock")
  expect column(tab, "picks")[1..5] == ["18", "Locked: 18", "Solved: 17", "16"]
  expect column(tab, "loop_height")[2..5] == ["Solved: 3.73", "Locked: 4.50", "4.00"]
  tab.click("Unlock")
  expect column(tab, "loop_height")[3] == "4.50"
}

fn begin_typing(tab: BrowserTab, text: Str) {
  tab.double_click(cell("Harbor hand", "picks"))
  tab.type(css(".styles td input"), text)
}

test "a half-typed cell is kept by its own row when a button interrupts it" {
  tab = open_tab("/")
  begin_typing(tab, "20")
  tab.click("Duplicate")
  expect column(tab, "picks")[..4] == ["18", "20", "20", "18"]
}

test "a mistake that's left in a cell goes with its row, and reaches no other" {
  tab = open_tab("/")
  begin_typing(tab, "2")
  tab.click("Remove")
  expect column(tab, "picks") == ["18", "18", "Solved: 17", "16", "18"]
  expect tab.count(css(".styles td input")) == 0
}

test "a cell that another tab locks while it's being typed in doesn't change" {
  tab = open_tab("/")
  begin_typing(tab, "2")
  other = open_tab("/")
  other.click(cell("Harbor hand", "picks"))
  other.click("Lock")
  tab.type(css(".styles td input"), "20")
  tab.press("enter")
  expect shown(tab, "Harbor hand", "picks") == "Locked: 18"
}

test "undoing a row that's selected leaves the cursor on one that's there" {
  tab = open_tab("/")
  tab.click("Add style")
  tab.press("shift+up")
  tab.press("ctrl+z")
  expect tab.texts(css(".loom-card h2")) == ["Spa sheet"]
}
