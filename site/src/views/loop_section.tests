import test_tabs { css, open_tab }
import ../helpers { cell }

with test_tabs

test "the section has the style's own picks and loop height" {
  tab = open_tab("/")
  tab.click(cell("Hotel pool", "name"))
  expect tab.count(css(".section circle")) == 24
  path = tab.attribute(css(".section path.pile:not(.back)"), "d") else ""
  expect path.split('c').list().size == 1 + 2 * 8 and path.contains(" -4")
}
