import test_tabs { css, open_tab }
import ../helpers { choose_file, column, enter, press_save, replace_with_file, shown }

with test_tabs

test "a saved file opens in another browser, locks and all" {
  tab = open_tab("/")
  enter(tab, "Harbor bath", "weight", "513")
  file = press_save(tab)
  other = open_tab("/", browser: "other")
  replace_with_file(other, file)
  expect shown(other, "Harbor bath", "loop_height") == "Solved: 5.00"
  expect shown(other, "Harbor bath", "width") == "Locked: 70"
  other.click("Undo")
  expect shown(other, "Harbor bath", "weight") == "500 gsm"
}

test "a file that isn't a worksheet changes nothing" {
  tab = open_tab("/")
  choose_file(tab, `{"styles": []}`, name: "notes.json")
  expect tab.has_text(css(".toasts"), "notes.json isn't a worksheet")
  expect column(tab, "name").size == 6 and tab.is_disabled("Undo") and not tab.is_visible("Replace")
}

test "a file whose ids have run out isn't opened" {
  tab = open_tab("/")
  file = press_save(tab).utf8_lossy()
  (start, _) = file.cut_text(`"next_id"`)
  choose_file(tab, "{start}\"next_id\": {Int.max_value()}\}")
  tab.click("Add style")
  expect tab.has_text(css(".toasts"), "mill.json isn't a worksheet")
  expect column(tab, "name").size == 7
}

test "Open asks if the file would change the worksheet, and Undo brings that back" {
  tab = open_tab("/")
  file = press_save(tab)
  choose_file(tab, file)
  expect tab.has_text(css(".toasts"), "Opened mill.json.") and not tab.is_visible("Replace")
  enter(tab, "Harbor bath", "name", "Quay bath")
  for (answer, name) in [("Cancel", "Quay bath"), ("Replace", "Harbor bath")] {
    choose_file(tab, file)
    expect tab.has_text(css("dialog"), "It has 6 styles.")
    tab.click(answer)
    expect column(tab, "name")[0] == name
  }

  tab.click("Undo")
  expect column(tab, "name")[0] == "Quay bath"
}
