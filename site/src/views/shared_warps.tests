import test_tabs { css, open_tab }
import ../helpers { clear, column, enter, open_all_columns, rows_of }

with test_tabs

test "styles with the same lengthwise threads have the same letter" {
  tab = open_tab("/")
  expect column(tab, "warp") == ["A", "A", "A", "B", "B", ""]
  enter(tab, "Harbor hand", "weft", "12")
  enter(tab, "Harbor face", "ground", "24/2")
  enter(tab, "Hotel pool", "ends", "12")
  expect column(tab, "warp") == ["A", "A", "", "", "", ""]
}

test "it's the solved value that's shared, and a refused style shares nothing" {
  tab = open_tab("/")
  enter(tab, "Spa sheet", "ends", "12")
  expect column(tab, "warp")[5] == ""
  enter(tab, "Spa sheet", "weight", "600")
  expect column(tab, "warp")[5] == "A"
  clear(tab, "Spa sheet", "ends")
  enter(tab, "Spa sheet", "weight", "640")
  expect column(tab, "ends")[5] == "Solved: 13" and column(tab, "warp")[5] == ""
}

test "each warp lists its beams, and which styles can be woven off the same ones" {
  tab = open_tab("/")
  tab.click("Duplicate")
  enter(tab, "Harbor bath copy", "weight", "600")
  enter(tab, "Hotel pool", "ends", "12")
  tab.click("Shared warps")
  expect tab.texts(css(".warp h3")) == ["A 16/1 pile and 20/2 ground, at 12 ends per cm"]
  rows = rows_of(tab, ".warp")
  expect rows[0] == "Harbor bath Air-jet 260 2,886 37,780 3,057 6,668 Harbor bath copy"
  expect rows[3] == "Harbor face Rapier 220 2,270 11,875 2,523 2,625 –"
  expect rows_of(tab, ".alone")[0] == "Hotel bath Rapier 340 3,456 20,459 3,652 3,924 –"
}

test "another loom, or another side hem, needs beams of its own" {
  tab = open_all_columns()
  tab.click("Shared warps")
  tab.click("Duplicate")
  enter(tab, "Harbor bath copy", "loom", "Rapier 340")
  expect rows_of(tab, ".warp")[1] == "Harbor bath copy Rapier 340 2,886 37,780 3,057 6,668 –"
  tab.click("Undo")
  expect rows_of(tab, ".warp")[1].ends_with("6,668 Harbor bath")
  enter(tab, "Harbor bath copy", "side_hem", "1")
  expect rows_of(tab, ".warp")[1].ends_with("–")
}

test "the same ground beam isn't enough, if the pile beam has other ends" {
  tab = open_all_columns()
  tab.click("Shared warps")
  tab.click("Add style")
  enter(tab, "Style 7", "side_hem", "1")
  enter(tab, "Style 7", "width", "71")
  row = rows_of(tab, ".warp")[3]
  expect row.starts_with("Style 7 Air-jet 260 2,925 ") and row.contains(" 3,057 ")
  expect row.ends_with("–")
}
