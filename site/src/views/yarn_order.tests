import csv
import test_tabs { css, open_tab }
import ../helpers {
  clear, enter, give_border, open_all_columns, order_total, paste, rows_of, sample_order, shown,
  shown_in,
}

with test_tabs

test "the order adds up each yarn over the styles, and leaves out the one that's refused" {
  tab = open_tab("/")
  tab.click("Yarn order")
  expect tab.texts(css(".left-out")) == ["Refused, and so left out: Spa sheet."]
  expect order_total(tab) == sample_order
  everything = "Harbor bath, Harbor hand, Harbor face, Hotel bath, Hotel pool"
  expect rows_of(tab, ".order") == [
    "16/1 Pile warp 7,965.8 0.0 7,965.8 176 Harbor bath, Harbor hand, Harbor face",
    "20/2 Pile warp 7,657.0 0.0 7,657.0 169 Hotel bath, Hotel pool",
    "20/2 Ground warp 4,135.7 0.0 4,135.7 92 {everything}",
    "14/1 Weft 4,108.5 0.0 4,108.5 91 {everything}",
  ]
  expect rows_of(tab, ".by-style")[0] == "Harbor bath 12,000 4,145.0 1,239.8 1,227.8 –"
}

test "the order follows the grid, and a part row is woven whole" {
  tab = open_tab("/")
  tab.click("Yarn order")
  enter(tab, "Spa sheet", "weight", "600")
  expect tab.count(css(".left-out")) == 0 and rows_of(tab, ".by-style").size == 6
  enter(tab, "Harbor bath", "quantity", "100")
  expect rows_of(tab, ".by-style")[0] == "Harbor bath 102 35.3 10.6 10.5 –"
}

test "the order can be downloaded for a spreadsheet" {
  tab = open_tab("/")
  tab.click("Yarn order")
  tab.click("Download as CSV")
  rows = csv.rows(tab.downloads()[0].text(), ',')
  expect rows.size == 5
    and rows[2] == ["Ne 20/2", "Pile warp", "7657.0", "169", "Hotel bath, Hotel pool"]
}

test "the heaviest towel that a loom allows can be ordered ten million times" {
  tab = open_tab("/")
  tab.click("Add style")
  enter(tab, "Style 7", "loom", "Rapier 340")
  paste(tab, "Style 7", "width", "280\t300\t\t10,000,000\t24/4\t24/4\t24/4\t15\t24\t9")
  tab.click("Yarn order")
  expect rows_of(tab, ".by-style").last() is some(row)
    and row.starts_with("Style 7 10,000,000 232,341")
}

test "the borders' yarn has a line for each yarn, after the wefts, in the total and the CSV" {
  tab = open_all_columns()
  tab.click("Yarn order")
  give_border(tab, "Harbor bath", "20/2", "50")
  expect rows_of(tab, ".order")[4..] == ["20/2 Border weft 329.2 0.0 329.2 8 Harbor bath"]
  give_border(tab, "Harbor hand", "20/2", "50")
  enter(tab, "Hotel bath", "border_weft", "10/1")
  expect rows_of(tab, ".order")[4..] == [
    "20/2 Border weft 617.7 0.0 617.7 14 Harbor bath, Harbor hand",
    "10/1 Border weft 70.8 0.0 70.8 2 Hotel bath",
  ]

  // In exact fractions the first line is 7,513.494 kg, and each of its 14,500 rows is rounded up.
  expect rows_of(tab, ".order")[0].starts_with("16/1 Pile warp 7,513.6 0.0 7,513.6 ")
  expect order_total(tab) == "Order 23,894.9 kg, in 529 bags"
  tab.click("Download as CSV")
  expect csv.rows(tab.downloads()[0].text(), ',')[5]
    == ["Ne 20/2", "Border weft", "617.7", "14", "Harbor bath, Harbor hand"]
}

test "a border of the terry's own yarn is still ordered apart, until it's the same again" {
  tab = open_all_columns()
  tab.click("Yarn order")
  enter(tab, "Harbor hand", "border_picks", "40")
  expect rows_of(tab, ".by-style")[1].ends_with(" 806.8 165.5")
  expect rows_of(tab, ".order")[3].starts_with("14/1 Weft ")
  expect rows_of(tab, ".order")[4..] == ["14/1 Border weft 165.5 0.0 165.5 4 Harbor hand"]
  clear(tab, "Harbor hand", "border_picks")
  expect order_total(tab) == sample_order
}

test "a border of 0 cm adds no line, and isn't named on another style's" {
  tab = open_all_columns()
  tab.click("Yarn order")
  before = rows_of(tab, ".panels")
  give_border(tab, "Hotel pool", "20/2", "50")
  expect rows_of(tab, ".panels") == before and order_total(tab) == sample_order
  give_border(tab, "Harbor bath", "20/2", "50")
  expect rows_of(tab, ".order")[4..] == ["20/2 Border weft 329.2 0.0 329.2 8 Harbor bath"]
}

test "no border weft is ordered for a style that's refused" {
  tab = open_all_columns()
  tab.click("Yarn order")
  give_border(tab, "Spa sheet", "20/2", "60")
  expect shown(tab, "Spa sheet", "verdict") == "Refused: nearest 687 gsm"
  expect not tab.has_text(css(".order table"), "Border weft")
  enter(tab, "Spa sheet", "border_weft", "12/2")
  expect shown_in(tab, "Spa sheet", ["loop_height", "verdict"]) == ["Solved: 6.86", "Makes 700 gsm"]
  expect tab.has_text(css(".order table"), "Border weft")
}
