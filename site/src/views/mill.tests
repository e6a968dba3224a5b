import test_tabs { BrowserTab, css, open_tab }
import ../helpers { column, enter, rows_of, shown }

with test_tabs

fn open_mill() -> BrowserTab {
  tab = open_tab("/")
  tab.click("Looms and allowances")
  tab
}

// Rows and columns count from 0.
fn loom_cell(row: Int, place: Int) -> Text { css(`.looms td[id$="-` + "{row}-{place}" + `"]`) }

fn set_loom(tab: BrowserTab, row: Int, place: Int, text: Str) {
  tab.double_click(loom_cell(row, place))
  tab.type(css(".looms td input"), text)
  tab.press("enter")
}

fn allow_for(tab: BrowserTab, label: Str, text: Str) {
  tab.type(label, text)
  tab.press("enter")
}

test "a loom's width and limits decide its styles' layouts and refusals" {
  tab = open_mill()
  expect rows_of(tab, ".looms")[1] == "Rapier 220 220.0 2.0 1.0 3.00 6.00 12 20 10 15 6 24"
  set_loom(tab, 0, 5, "8")
  expect shown(tab, "Spa sheet", "loop_height") == "Solved: 7.66"
  set_loom(tab, 0, 1, "256.7")
  expect shown(tab, "Harbor bath", "across") == "2"
  set_loom(tab, 0, 1, "100")
  expect shown(tab, "Spa sheet", "verdict") == "Refused: too wide"
}

test "limits can't cross, and two looms can't share a name" {
  tab = open_mill()
  set_loom(tab, 0, 4, "7.5")
  expect tab.has_text(css(".looms"), "The lowest loop can't be above the highest.")
  tab.press("escape")
  set_loom(tab, 0, 0, "Rapier 220")
  expect tab.has_text(css(".toasts"), "Another loom is called Rapier 220.")
  expect tab.is_disabled("Undo")
  set_loom(tab, 0, 0, "Shed 1")
  expect column(tab, "loom")[..3] == ["Shed 1", "Shed 1", "Rapier 220"]
}

test "a loom can be added, and removed once no style is on it" {
  tab = open_mill()
  tab.click("Add loom")
  tab.click(loom_cell(1, 0))
  tab.click("Remove Rapier 220")
  expect tab.has_text(css(".toasts"), "Move the styles off Rapier 220 first.")
  enter(tab, "Harbor face", "loom", "Loom 4")
  tab.click("Remove Rapier 220")
  expect rows_of(tab, ".looms").size == 3 and shown(tab, "Harbor face", "across") == "7"
}

test "each allowance changes what it says it does" {
  tab = open_mill()
  allow_for(tab, "Weight tolerance", "0.5")
  expect shown(tab, "Hotel bath", "verdict") == "Refused: nearest 14.88 lb/doz"
  allow_for(tab, "Warp take-up", "12")
  expect shown(tab, "Harbor bath", "loop_height") == "Solved: 4.70"
  allow_for(tab, "Draw-in", "7")
  expect shown(tab, "Harbor bath", "across") == "2"
  allow_for(tab, "Warp waste", "10")
  allow_for(tab, "Weft waste", "4.5")
  tab.click("Yarn order")
  expect tab.has_text(css(".order .note"), "10% on the warps and 4.5% on the weft")
}

test "an allowance that's out of range isn't taken" {
  tab = open_mill()
  allow_for(tab, "Draw-in", "100")
  tab.click(loom_cell(0, 0))
  expect tab.value("Draw-in") == "5.0" and tab.is_disabled("Undo")
}

test "F4 among the looms doesn't lock a style's cell" {
  tab = open_mill()
  tab.click(loom_cell(0, 1))
  tab.press("f4")
  expect tab.is_disabled("Undo")
}
