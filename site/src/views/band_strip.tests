import test_tabs { BrowserTab, css }
import ../helpers { cell, enter, give_border, open_all_columns, shown_in }

with test_tabs

fn strip_of(tab: BrowserTab, style: Str) -> List<Text> {
  tab.click(cell(style, "name"))
  tab.texts(css(".strip li strong"))
}

test "only a dobby border has a strip, with each part's picks and yarn, to scale" {
  tab = open_all_columns()
  expect tab.count(css(".strip")) == 0
  give_border(tab, "Harbor bath", "20/2", "50")
  expect strip_of(tab, "Harbor bath") == ["48", "266", "2,490", "266", "48"]
  expect tab.texts(css(".strip li"))[..3] == [
    "Hem, 2.7 cm 48 picks of 14/1",
    "Border, 5.3 cm 266 picks of 20/2",
    "Terry, 138.3 cm 2,490 picks of 14/1",
  ]

  // A border has over five times a hem's picks, and is only twice as long.
  expect tab.count(css(`.strip rect.band-border[width="53200"]`)) == 2
  expect tab.attribute(css(".strip rect.band-terry"), "x") == "{26_666 + 53_200}"
  expect tab.attribute(css(".strip svg"), "viewBox") == "0 0 1543065 10"
}

test "a border at the same picks follows the solved ones, and an odd flat pick goes first" {
  tab = open_all_columns()
  enter(tab, "Hotel bath", "border_weft", "10/1")
  expect shown_in(tab, "Hotel bath", ["picks", "verdict"]) == ["Solved: 17", "Makes 14.93 lb/doz"]
  expect strip_of(tab, "Hotel bath") == ["46", "73", "2,337", "73", "45"]
  enter(tab, "Hotel bath", "weight", "17 lb/doz")
  expect shown_in(tab, "Hotel bath", ["picks", "verdict"]) == ["Solved: 20", "Makes 16.87 lb/doz"]
  expect strip_of(tab, "Hotel bath")[1] == "86"
}

test "a border of 0 cm isn't in the strip" {
  tab = open_all_columns()
  give_border(tab, "Hotel pool", "20/2", "50")
  expect strip_of(tab, "Hotel pool") == ["43", "3,066", "43"]
  enter(tab, "Hotel pool", "border", "8")
  expect strip_of(tab, "Hotel pool")[1] == "426"
}
