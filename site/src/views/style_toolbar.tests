import test_tabs { css, open_tab }
import ../helpers { cell, column, shown }

with test_tabs

test "a new style is solved at once, and is ready to be named" {
  tab = open_tab("/")
  tab.click("Add style")
  expect shown(tab, "Style 7", "loop_height") == "Solved: 4.76"
  tab.press("B")
  tab.press("enter")
  expect column(tab, "name").last() == "B"
}

test "a copy goes below its style, and Remove takes every row that's selected" {
  tab = open_tab("/")
  tab.click(cell("Harbor hand", "picks"))
  tab.click("Duplicate")
  expect column(tab, "name")[1..4] == ["Harbor hand", "Harbor hand copy", "Harbor face"]
  tab.press("shift+down")
  tab.click("Remove")
  expect column(tab, "name")
    == ["Harbor bath", "Harbor hand", "Hotel bath", "Hotel pool", "Spa sheet"]
}

test "an empty sheet says what to do" {
  tab = open_tab("/")
  for _ in 0..6 { tab.click("Remove") }
  expect tab.has_text(css(".styles"), "There are no styles yet.")
  expect tab.is_disabled("Remove") and tab.is_disabled("Duplicate")
  tab.click("Add style")
  expect column(tab, "name") == ["Style 1"]
}
