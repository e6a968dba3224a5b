import test_tabs { css, open_tab }
import ../helpers { column, enter, shown }

with test_tabs

test "a saved file opens in another browser, locks and all" {
  tab = open_tab("/")
  enter(tab, "Harbor bath", "weight", "513")
  tab.click("Save")
  other = open_tab("/", browser: "other")
  other.add_file("mill.json", "application/json", tab.downloads()[0].body)
  other.type(css("input[type=file]"), "mill.json")
  expect shown(other, "Harbor bath", "loop_height") == "Solved: 5.00"
  expect shown(other, "Harbor bath", "width") == "Locked: 70"
  other.click("Undo")
  expect shown(other, "Harbor bath", "weight") == "500 gsm"
}

test "a file that isn't a worksheet changes nothing" {
  tab = open_tab("/")
  tab.add_file("notes.json", "application/json", `{"styles": []}`.bytes)
  tab.type(css("input[type=file]"), "notes.json")
  expect tab.has_text(css(".toasts"), "notes.json isn't a worksheet")
  expect column(tab, "name").size == 6 and tab.is_disabled("Undo")
}

test "a new worksheet keeps the looms, and every report can show it" {
  tab = open_tab("/")
  tab.click("New")
  tab.click("No styles, with these looms")
  for (report, words) in [
    ("Loom card", "Add a style"),
    ("Yarn order", "There's nothing to order."),
    ("Shared warps", "No style can be made yet."),
    ("Looms and allowances", "Rapier 340"),
  ] {
    tab.click(report)
    expect tab.has_text(css(".reports"), words)
  }

  tab.click("New")
  tab.click("The sample worksheet")
  expect column(tab, "name").size == 6
}

test "Help opens and closes" {
  tab = open_tab("/")
  tab.click("Help")
  expect tab.is_visible("How a towel is weighed")
  tab.click("Close")
  expect not tab.is_visible("How a towel is weighed")
}

test "a file whose ids have run out isn't opened" {
  tab = open_tab("/")
  tab.click("Save")
  (start, _) = tab.downloads()[0].text().cut_text(`"next_id"`)
  tab.add_file("mill.json", "application/json", "{start}\"next_id\": {Int.max_value()}\}".bytes)
  tab.type(css("input[type=file]"), "mill.json")
  tab.click("Add style")
  expect tab.has_text(css(".toasts"), "mill.json isn't a worksheet")
  expect column(tab, "name").size == 7
}
