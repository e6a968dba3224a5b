import json
import test_tabs { BrowserTab, TabStorageArea, css, open_blank_tab, open_tab, role }
import ./helpers {
  cell, choose_file, choose_new, column, enter, give_border, open_all_columns, order_total, paste,
  press_save, replace_with_file, rows_of, sample_order, save_unheard, shown, stock_field, stock_of,
  type_stock,
}

with test_tabs

test "Undo takes back a whole paste, and Redo brings it back" {
  tab = open_tab("/")
  expect tab.is_disabled("Undo")
  paste(tab, "Harbor bath", "ends", "13\t19\n14\t20")
  tab.press("ctrl+z")
  expect column(tab, "ends")[..2] == ["12", "12"] and tab.is_disabled("Undo")
  tab.click("Redo")
  expect column(tab, "ends")[..2] == ["13", "14"] and tab.is_disabled("Redo")
}

test "Undo takes a lock off before it changes the cell, and brings back a removed row's locks" {
  tab = open_tab("/")
  enter(tab, "Harbor bath", "picks", "19")
  tab.click(cell("Harbor bath", "picks"))
  tab.click("Lock")
  tab.click("Remove")
  for expected in ["Locked: 19", "19", "18"] {
    tab.click("Undo")
    expect shown(tab, "Harbor bath", "picks") == expected
  }

  tab.click(cell("Harbor bath", "picks"))
  for (keys, expected) in [("ctrl+shift+z", "19"), ("ctrl+y", "Locked: 19")] {
    tab.press(keys)
    expect shown(tab, "Harbor bath", "picks") == expected
  }
}

test "two tabs build on each other's changes, and neither can undo the other's" {
  first = open_tab("/")
  second = open_tab("/")
  enter(first, "Harbor bath", "quantity", "100")
  enter(second, "Harbor hand", "quantity", "200")
  expect column(first, "quantity")[..2] == ["100", "200"]
  expect first.is_disabled("Undo") and not second.is_disabled("Undo")
}

test "a change that another tab saved an instant ago isn't lost" {
  tab = open_tab("/")
  enter(tab, "Harbor bath", "quantity", "777")
  save_unheard(tab, ":777", ":888")
  enter(tab, "Harbor hand", "quantity", "200")
  expect column(tab, "quantity")[..2] == ["888", "200"]
  tab.click("Undo")
  expect column(tab, "quantity")[..2] == ["888", "18,000"] and tab.is_disabled("Undo")
}

test "stock that another tab enters meanwhile is kept, even if this one hasn't heard of it" {
  first = open_tab("/")
  second = open_tab("/")
  for tab in [first, second] { tab.click("Yarn order") }
  first.type(stock_field("16/1"), "2000")
  type_stock(second, "14/1", "777")
  first.press("enter")
  expect stock_of(second) == ["14/1: 777", "16/1: 2000", "20/2: 0"]
  save_unheard(first, "777", "888")
  type_stock(first, "20/2", "5")
  expect stock_of(first) == ["14/1: 888", "16/1: 2000", "20/2: 5"]
}

// A killed browser can lose a minute of any other area's saves.
test "each change is saved where it outlasts a crash" {
  tab = open_tab("/")
  enter(tab, "Harbor bath", "quantity", "777")
  expect tab.stored(:unsent, "worksheet") is some(text) and text.contains(":777")
}

test "a damaged save is reported, and the sample stands in" {
  tab = open_tab("/")
  tab.store(each(TabStorageArea.unsent, TabStorageArea.local), "worksheet", "damaged")
  tab.reload()
  expect tab.has_text(css("main > .alert"), "couldn't be read")
  expect shown(tab, "Harbor bath", "width") == "Locked: 70"
}

test "with the browser's storage full, the page says so and keeps the changes for Save" {
  tab = open_tab("/")
  tab.set_storage_full(true)
  enter(tab, "Harbor bath", "quantity", "777")
  enter(tab, "Harbor hand", "quantity", "888")
  expect tab.screen().contains("Your changes couldn't be saved on this device.")
  file = press_save(tab).utf8_lossy().replace(" ", "")
  expect [":777", ":888"].all(it => file.contains(it))
}

test "a border and its locks are duplicated, and outlast a reload, and Save and Open" {
  tab = open_all_columns()
  give_border(tab, "Harbor bath", "20/2", "50")
  tab.click(cell("Harbor bath", "border_weft"))
  tab.press("shift+right")
  tab.click("Lock")
  tab.click("Duplicate")
  tab.reload()
  file = press_save(tab)
  other = open_tab("/", browser: "other")
  replace_with_file(other, file)
  for it in [tab, other] {
    it.click("Borders")
    expect column(it, "border_weft")[..3] == ["Locked: 20/2", "Locked: 20/2", "same"]
    expect column(it, "border_picks")[..3] == ["Locked: 50", "Locked: 50", "same"]
    expect column(it, "loop_height")[..2] == ["Solved: 4.43", "Solved: 4.43"]
  }
}

// The sample, as the page saved it before it had dobby borders.
const sample_before_borders: [u8] = embed "golden/sample_before_borders.json"

// The sample, as the page saved it before it had stock.
const sample_before_stock: [u8] = embed "golden/sample_before_stock.json"

test "the sample is just what it was before there were dobby borders" {
  expect json.try_decode<Sheet>(sample_before_borders.utf8_lossy()) == sample_sheet()
}

test "the sample has no stock, and is just what it was before there was any" {
  expect json.try_decode<Sheet>(sample_before_stock.utf8_lossy()) == sample_sheet()
}

test "a sheet that an earlier version saved is opened, and its changes are kept" {
  var before = sample_sheet()
  _ = before.add_style()
  tab = open_blank_tab()
  tab.store(:local, "worksheet", json.encode(before))
  tab.visit("/")
  enter(tab, "Style 7", "quantity", "777")
  tab.click("Undo")
  expect shown(tab, "Style 7", "quantity") == "1,000"
  tab.click("Redo")
  tab.reload()
  expect shown(tab, "Style 7", "quantity") == "777"
}

test "an older worksheet opens with same and 60, from a file or from the browser" {
  tab = open_all_columns()
  give_border(tab, "Harbor bath", "20/2", "50")
  if each(true, false) {
    replace_with_file(tab, sample_before_borders)
  } else {
    tab.store(:unsent, "worksheet", sample_before_borders.utf8_lossy())
    tab.reload()
    tab.click("All columns")
  }

  expect column(tab, "border_weft") + column(tab, "border_picks") == List.filled(12, "same")
  tab.click("Looms and allowances")
  expect rows_of(tab, ".looms").count(row => row.ends_with(" 60 10 15 6 24")) == 3
  tab.click("Yarn order")
  expect order_total(tab) == sample_order
  expect not tab.has_text(css("main"), "couldn't be read")
}

test "stock outlasts a reload, and Save, New and Open, and an older file has none" {
  stocked = "Order 21,867.0 kg, in 484 bags"
  tab = open_tab("/")
  tab.click("Yarn order")
  type_stock(tab, "16/1", "2000")
  tab.reload()
  tab.click("Yarn order")
  expect order_total(tab) == stocked
  file = press_save(tab)
  choose_new(tab, "No styles, with these looms")
  tab.click("Replace")
  choose_file(tab, file)
  expect order_total(tab) == stocked and stock_of(tab) == ["14/1: 0", "16/1: 2000", "20/2: 0"]
  replace_with_file(tab, sample_before_stock)
  expect stock_of(tab) == ["14/1: 0", "16/1: 0", "20/2: 0"]
  expect order_total(tab) == sample_order
}
