import csv
import test_tabs { BrowserTab, css, wait }
import ../helpers {
  clear, enter, give_border, open_all_columns, order_total, rows_of, sample_order, stock_field,
  stock_of, type_stock,
}

with test_tabs

fn open_order() -> BrowserTab {
  tab = open_all_columns()
  tab.click("Yarn order")
  tab
}

// Each line of the order, without its styles.
fn lines_of(tab: BrowserTab) -> List<Text> {
  rows_of(tab, ".order").map(row => row.cut_text(" H").0)
}

fn csv_of(tab: BrowserTab) -> List<Text> {
  tab.click("Download as CSV")
  file = tab.downloads().last() else panic("it was just downloaded")
  csv.rows(file.text(), ',').map(row => row[..4].join("|"))
}

test "stock comes off its line, the totals and the CSV" {
  tab = open_order()
  expect stock_of(tab) == ["14/1: 0", "16/1: 0", "20/2: 0"] and order_total(tab) == sample_order
  type_stock(tab, "16/1", "2000")
  expect tab.texts(css(".order th"))[2..5] == ["Needed kg", "From stock kg", "Order kg"]
  expect lines_of(tab)[0] == "16/1 Pile warp 7,965.8 2,000.0 5,965.8 132"
  expect order_total(tab) == "Order 21,867.0 kg, in 484 bags"
  expect csv_of(tab)[..2] == ["Yarn|Use|Kilograms|Bags of 100 lb", "Ne 16/1|Pile warp|5965.8|132"]
  expect rows_of(tab, ".by-style")[0] == "Harbor bath 12,000 4,145.0 1,239.8 1,227.8 –"
}

test "a line that's all from stock stays, and one that's 100 g short takes a bag" {
  tab = open_order()
  type_stock(tab, "14/1", "5000")
  expect lines_of(tab)[3] == "14/1 Weft 4,108.5 4,108.5 0.0 0"
  expect order_total(tab) == "Order 19,758.5 kg, in 437 bags" and stock_of(tab)[0] == "14/1: 5000"
  expect csv_of(tab)[4..] == ["Ne 14/1|Weft|0.0|0"]
  type_stock(tab, "14/1", "4108.4")
  expect lines_of(tab)[3] == "14/1 Weft 4,108.5 4,108.4 0.1 1"
  expect order_total(tab) == "Order 19,758.6 kg, in 438 bags"
}

test "a yarn that's both pile and ground has one stock, which the pile uses first" {
  tab = open_order()
  type_stock(tab, "20/2", "1000")
  expect lines_of(tab)[1..3]
    == ["20/2 Pile warp 7,657.0 1,000.0 6,657.0 147", "20/2 Ground warp 4,135.7 0.0 4,135.7 92"]
  type_stock(tab, "20/2", "8,000")
  expect lines_of(tab)[1..3]
    == ["20/2 Pile warp 7,657.0 7,657.0 0.0 0", "20/2 Ground warp 4,135.7 343.0 3,792.7 84"]
  expect order_total(tab) == "Order 15,867.0 kg, in 351 bags"
}

test "a line that needs nothing stays, and leaves its yarn's stock to the next" {
  tab = open_order()
  for style in ["Hotel bath", "Hotel pool"] { enter(tab, style, "quantity", "0") }
  type_stock(tab, "20/2", "1000")
  expect lines_of(tab)[1..3]
    == ["20/2 Pile warp 0.0 0.0 0.0 0", "20/2 Ground warp 2,527.8 1,000.0 1,527.8 34"]
  expect order_total(tab) == "Order 12,005.8 kg, in 266 bags"
}

test "the stock that's used follows the grid, and Undo takes back each entry whole" {
  tab = open_order()
  type_stock(tab, "16/1", "6000")
  expect lines_of(tab)[0] == "16/1 Pile warp 7,965.8 6,000.0 1,965.8 44"
  enter(tab, "Harbor bath", "quantity", "6,000")
  expect lines_of(tab)[0] == "16/1 Pile warp 5,893.3 5,893.3 0.0 0"
  expect order_total(tab) == "Order 14,667.6 kg, in 325 bags"
  tab.click("Undo")
  expect lines_of(tab)[0] == "16/1 Pile warp 7,965.8 6,000.0 1,965.8 44"
  tab.click("Undo")
  expect stock_of(tab)[1] == "16/1: 0" and order_total(tab) == sample_order
  expect tab.is_disabled("Undo")
  tab.click("Redo")
  expect stock_of(tab)[1] == "16/1: 6000"
}

test "the keys for Undo work from a field once it's entered, and not while it's being typed in" {
  tab = open_order()
  for typed in ["2000", "6000", "7000"] { type_stock(tab, "16/1", typed) }
  for (keys, held, total) in [
    ("ctrl+z", "6000", "17,867.0"),
    ("ctrl+z", "2000", "21,867.0"),
    ("ctrl+y", "6000", "17,867.0"),
    ("ctrl+shift+z", "7000", "16,867.0"),
  ] {
    tab.press(keys)
    expect stock_of(tab)[1] == "16/1: {held}" and order_total(tab).starts_with("Order {total} kg")
  }

  tab.type(stock_field("16/1"), "12")
  tab.press("ctrl+z")
  expect order_total(tab).starts_with("Order 16,867.0 kg")
}

test "a yarn keeps its stock and its field when it leaves the order, until that's cleared" {
  tab = open_order()
  give_border(tab, "Harbor bath", "10/1", "50")
  expect stock_of(tab) == ["10/1: 0", "14/1: 0", "16/1: 0", "20/2: 0"]
  type_stock(tab, "10/1", "100.5")
  expect lines_of(tab)[4..] == ["10/1 Border weft 329.2 100.5 228.7 6"]
  expect order_total(tab) == "Order 23,770.2 kg, in 527 bags"
  for field in ["border_weft", "border_picks"] { clear(tab, "Harbor bath", field) }
  expect lines_of(tab).size == 4 and order_total(tab) == sample_order
  expect stock_of(tab)[0] == "10/1: 100.5"
  type_stock(tab, "10/1", "")
  expect stock_of(tab) == ["14/1: 0", "16/1: 0", "20/2: 0"]
}

test "what isn't a stock is turned down with a reason, and clearing a field gives 0" {
  tab = open_order()
  type_stock(tab, "16/1", "2000")
  for typed in ["-5", "12.34", "1000000.1", "lots"] {
    expect not tab.has_text(css(".toasts"), "16/1")
    type_stock(tab, "16/1", typed)
    expect tab.has_text(
      css(".toasts"),
      "16/1 must be a number from 0 to 1,000,000, with one decimal",
    )
    expect stock_of(tab)[1] == "16/1: 2000" and order_total(tab) == "Order 21,867.0 kg, in 484 bags"
    wait(6s)
  }

  type_stock(tab, "16/1", "1000000")
  expect order_total(tab) == "Order 15,901.2 kg, in 352 bags"
  for _ in 0..2 {
    type_stock(tab, "16/1", "")
    expect stock_of(tab)[1] == "16/1: 0" and order_total(tab) == sample_order
  }
}

test "a stock with a stray comma is turned down, and one whose commas group its digits is taken" {
  tab = open_order()
  for typed in ["0,500", ",500"] {
    expect not tab.has_text(css(".toasts"), "16/1")
    type_stock(tab, "16/1", typed)
    expect order_total(tab) == sample_order
      and tab.has_text(css(".toasts"), "16/1 must be a number")
    wait(6s)
  }

  type_stock(tab, "16/1", "1,500")
  expect order_total(tab) == "Order 22,367.0 kg, in 495 bags"
  type_stock(tab, "16/1", "1,20,000")
  expect order_total(tab) == "Order 15,901.2 kg, in 352 bags"
}

test "what's been typed counts in the CSV, even without Enter" {
  tab = open_order()
  tab.type(stock_field("16/1"), "2000")
  expect csv_of(tab)[1] == "Ne 16/1|Pile warp|5965.8|132"
}

test "stock changes nothing in the grid, By style, the card or the shared warps" {
  tab = open_order()
  before = all_but_the_order(tab)
  for yarn in ["14/1", "16/1", "20/2"] { type_stock(tab, yarn, "1,000,000") }
  expect order_total(tab) == "Order 0.0 kg, in 0 bags" and csv_of(tab).size == 5
  expect all_but_the_order(tab) == before
}

fn all_but_the_order(tab: BrowserTab) -> List<Text> {
  var texts = rows_of(tab, ".styles") + rows_of(tab, ".by-style")
  for report in ["Loom card", "Shared warps"] {
    tab.click(report)
    texts += tab.texts(css(".reports"))
  }

  tab.click("Yarn order")
  texts
}
