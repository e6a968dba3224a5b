import test_tabs { css, open_tab }
import ../helpers { cell, enter, shown }

with test_tabs

// A Harbor bath towel takes 83.6 cm of reed and 962 pile ends.
test "a style is laid across every loom, and drawn where it lies" {
  tab = open_tab("/")
  expect tab.texts(css(".fit-summary")) == [
    "3 across · 256.8 of 260 cm (98%) · 2,886 pile ends",
    "2 across · 172.2 of 220 cm (78%) · 1,924 pile ends",
    "3 across · 256.8 of 340 cm (75%) · 2,886 pile ends",
  ]
  expect tab.count(css(".fits .towel")) == 8
  expect tab.attribute(css(".chosen .reed"), "width") == "2600"
  expect tab.attribute(css(".chosen .towel:last-child"), "x") == "1728"
  expect tab.attribute(css(".chosen .towel:last-child"), "width") == "836"
  expect tab.count(css(`.chosen .selvage:is([x="16"], [x="2564"])[width="20"]`)) == 2
}

test "each loom is judged by its own limits, and can be chosen unless the loom is locked" {
  tab = open_tab("/")
  enter(tab, "Harbor bath", "weight", "600")
  tab.click(cell("Harbor bath", "loom"))
  expect tab.texts(css(".fit-summary"))[1] == "Refused: nearest 568 gsm"
  tab.click("Use Rapier 340")
  expect shown(tab, "Harbor bath", "loom") == "Rapier 340"
  tab.click("Lock")
  expect tab.is_disabled("Use Air-jet 260")
}
