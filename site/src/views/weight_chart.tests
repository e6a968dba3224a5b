import test_tabs { BrowserTab, css, open_tab }
import ../helpers { cell }

with test_tabs

fn number(tab: BrowserTab, selector: Str, name: Str) -> F64 {
  (tab.attribute(css(selector), name) else "").to_float() else panic("that's a number")
}

test "the answer is where the curve meets the target" {
  tab = open_tab("/")
  expect tab.name_of(css(".chart svg"))
    == "Loop height 3.00 mm gives 402 gsm. Loop height 7.00 mm gives 624 gsm."

  // 4.76 mm is 44% of the way from 3 to 7, and the weight rises evenly.
  expect number(tab, ".chart .answer", "cx") == 177.9
  expect number(tab, ".chart .answer", "cy") == 138.0
  expect (number(tab, ".chart .target", "y1") - 138.0).abs() < 0.2
  points = tab.attribute(css(".chart .curve"), "points") else ""
  expect points.starts_with("16.0,226.0 ") and points.ends_with(" 384.0,26.0")
}

test "a refused target is above the curve's end, and whole picks are dots" {
  tab = open_tab("/")
  tab.click(cell("Spa sheet", "name"))
  expect number(tab, ".chart .target", "y1") == top
  expect number(tab, ".chart .answer.refused", "cx") == right
  expect number(tab, ".chart .answer.refused", "cy") > top + 10.0
  tab.click(cell("Hotel bath", "name"))
  expect tab.texts(css(".chart h3")) == ["Weight by picks"] and tab.count(css(".choice")) == 13
  tab.click(cell("Hotel pool", "name"))
  expect tab.count(css(".chart .target")) == 0 and tab.count(css(".chart .answer")) == 1
}
