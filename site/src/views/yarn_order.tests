import csv
import test_tabs { css, open_tab }
import ../helpers { enter, paste, rows_of }

with test_tabs

test "the order adds up each yarn over the styles, and leaves out the one that's refused" {
  tab = open_tab("/")
  tab.click("Yarn order")
  expect tab.texts(css(".left-out")) == ["Refused, and so left out: Spa sheet."]
  expect tab.texts(css(".order h3")) == ["Order 23,867.0 kg, in 528 bags"]
  everything = "Harbor bath, Harbor hand, Harbor face, Hotel bath, Hotel pool"
  expect rows_of(tab, ".order") == [
    "16/1 Pile warp 7,965.8 176 Harbor bath, Harbor hand, Harbor face",
    "20/2 Pile warp 7,657.0 169 Hotel bath, Hotel pool",
    "20/2 Ground warp 4,135.7 92 {everything}",
    "14/1 Weft 4,108.5 91 {everything}",
  ]
  expect rows_of(tab, ".by-style")[0] == "Harbor bath 12,000 4,145.0 1,239.8 1,227.8"
}

test "the order follows the grid, and a part row is woven whole" {
  tab = open_tab("/")
  tab.click("Yarn order")
  enter(tab, "Spa sheet", "weight", "600")
  expect tab.count(css(".left-out")) == 0 and rows_of(tab, ".by-style").size == 6
  enter(tab, "Harbor bath", "quantity", "100")
  expect rows_of(tab, ".by-style")[0] == "Harbor bath 102 35.3 10.6 10.5"
}

test "the order can be downloaded for a spreadsheet" {
  tab = open_tab("/")
  tab.click("Yarn order")
  tab.click("Download as CSV")
  rows = csv.rows(tab.downloads()[0].text(), ',')
  expect rows.size == 5
    and rows[2] == ["Ne 20/2", "Pile warp", "7657.0", "169", "Hotel bath, Hotel pool"]
}

test "the heaviest towel that a loom allows can be ordered ten million times" {
  tab = open_tab("/")
  tab.click("Add style")
  enter(tab, "Style 7", "loom", "Rapier 340")
  paste(tab, "Style 7", "width", "280\t300\t\t10,000,000\t24/4\t24/4\t24/4\t15\t24\t9")
  tab.click("Yarn order")
  expect rows_of(tab, ".by-style").last() is some(row)
    and row.starts_with("Style 7 10,000,000 232,341")
}
