import test_tabs { BrowserTab, css, open_tab }
import ../helpers {
  allow_for, cell, choose_file, choose_new, column, loom_cell, open_mill, order_total, press_save,
  rows_of, set_loom, stock_of, type_stock,
}

with test_tabs

test "a new worksheet keeps the looms, and every report can show it" {
  tab = open_tab("/")
  choose_new(tab, "No styles, with these looms")
  tab.click("Replace")
  for (report, words) in [
    ("Loom card", "Add a style"),
    ("Yarn order", "There's nothing to order."),
    ("Shared warps", "No style can be made yet."),
    ("Looms and allowances", "Rapier 340"),
  ] {
    tab.click(report)
    expect tab.has_text(css(".reports"), words)
  }

  choose_new(tab, "The sample worksheet")
  expect column(tab, "name").size == 6
}

test "a new worksheet has no stock, and nor has the sample" {
  tab = open_tab("/")
  tab.click("Yarn order")
  type_stock(tab, "16/1", "2000")
  choose_new(tab, "No styles, with these looms")
  expect tab.has_text(css("dialog"), "It has 6 styles and yarn in stock.")
  tab.click("Replace")
  expect stock_of(tab).is_empty() and order_total(tab) == "Order 0.0 kg, in 0 bags"
  expect tab.has_text(css(".toasts"), "The styles and the stock are cleared.")
  tab.click("Undo")
  expect stock_of(tab) == ["14/1: 0", "16/1: 2000", "20/2: 0"]
  choose_new(tab, "The sample worksheet")
  tab.click("Replace")
  expect stock_of(tab) == ["14/1: 0", "16/1: 0", "20/2: 0"]
}

test "New asks before it replaces any styles, and Cancel or Escape changes nothing" {
  tab = open_tab("/")
  widths = column(tab, "width")
  choose_new(tab, "No styles, with these looms")
  expect tab.has_text(css("dialog"), "It has 6 styles.")
  if each(true, false) { tab.click("Cancel") } else { tab.press("escape") }
  expect column(tab, "width") == widths and widths.count(it => it.starts_with("Locked")) == 6
  expect tab.is_disabled("Undo") and not tab.is_visible("Replace")
  choose_new(tab, "No styles, with these looms")
  tab.click("Replace")
  expect column(tab, "name").is_empty()

  // There are no styles to lose, and then nothing would change.
  for _ in 0..2 {
    choose_new(tab, "The sample worksheet")
    expect column(tab, "width") == widths and not tab.is_visible("Replace")
  }
}

test "stock outlasts every style, and New still asks before it goes" {
  tab = open_tab("/")
  tab.click("Yarn order")
  type_stock(tab, "16/1", "2000")
  tab.click(cell("Harbor bath", "name"))
  for _ in 0..6 { tab.click("Remove") }
  expect column(tab, "name").is_empty()
  for choice in ["No styles, with these looms", "The sample worksheet"] {
    choose_new(tab, choice)
    expect tab.has_text(css("dialog"), "It has yarn in stock.")
    tab.click("Cancel")
    expect stock_of(tab) == ["16/1: 2000"]
  }
}

test "New asks before it changes the looms, even with no styles or stock" {
  tab = open_mill()
  set_loom(tab, 0, 1, "190")
  choose_new(tab, "No styles, with these looms")
  expect not tab.has_text(css("dialog"), "looms")
  tab.click("Replace")
  for (answer, reed) in [("Cancel", "190.0"), ("Replace", "260.0")] {
    choose_new(tab, "The sample worksheet")
    expect tab.has_text(css("dialog"), "The looms would change.")
    tab.click(answer)
    expect rows_of(tab, ".looms")[0].starts_with("Air-jet 260 {reed} ")
  }
}

// Both New and Open ask, and name just what they'd change.
fn expect_question(tab: BrowserTab, file: [u8], words: Str) {
  for is_open in [false, true] {
    if is_open { choose_file(tab, file) } else { choose_new(tab, "The sample worksheet") }
    expect tab.texts(css("dialog p")) == ["{words} Undo can bring it back, but not after a reload."]
    tab.click("Cancel")
  }
}

test "no change to a loom or an allowance is replaced without a question that names it" {
  set_time_limit(120s)
  tab = open_mill()
  choose_new(tab, "No styles, with these looms")
  tab.click("Replace")
  empty = press_save(tab)
  for place, text in [
    "RAPIER 340", "341", "3", "2", "4", "8", "13", "23", "59", "11", "14", "7", "23",
  ] {
    set_loom(tab, 2, place, text)
    expect_question(tab, empty, "The looms would change.")
    tab.click("Undo")
  }

  for label in ["Warp take-up", "Draw-in", "Warp waste", "Weft waste", "Weight tolerance"] {
    allow_for(tab, label, "9")
    expect_question(tab, empty, "The allowances would change.")
    tab.click("Undo")
  }

  tab.click(loom_cell(2, 0))
  tab.click("Remove Rapier 340")
  expect_question(tab, empty, "The looms would change.")
  for _ in 0..2 { tab.click("Add loom") }
  allow_for(tab, "Draw-in", "9")
  tab.click("Add style")
  expect_question(tab, empty, "It has 1 style. The looms and the allowances would change.")
}

test "the keys for Undo do nothing behind the question, and work once it's answered" {
  tab = open_tab("/")
  tab.click("Add style")
  choose_new(tab, "The sample worksheet")
  tab.press("ctrl+z")
  expect tab.has_text(css("dialog"), "It has 7 styles.") and column(tab, "name").size == 7
  tab.click("Replace")
  expect column(tab, "name").size == 6
  tab.press("ctrl+z")
  expect column(tab, "name").size == 7
}

test "a loom that another tab adds while New is asking is kept" {
  tab = open_tab("/")
  choose_new(tab, "No styles, with these looms")
  other = open_tab("/")
  other.click("Looms and allowances")
  other.click("Add loom")
  tab.click("Replace")
  expect column(other, "name").is_empty() and other.has_text(css(".reports"), "Loom 4")
}
