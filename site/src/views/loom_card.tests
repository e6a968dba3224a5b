import test_tabs { BrowserTab, css, open_tab }
import ../helpers { cell, clear, column, enter, give_border, open_all_columns, shown }

with test_tabs

fn says(tab: BrowserTab, style: Str) -> Text {
  tab.click(cell(style, "name"))
  tab.texts(css(".verdict > p")).join("")
}

test "the card has the settings of the style that the cursor is in" {
  tab = open_tab("/")
  tab.click(cell("Hotel bath", "name"))
  expect tab.texts(css(".loom-card > header > *")) == ["Hotel bath", "9,600 pieces on Rapier 340"]
  expect tab.texts(css(".settings dt"))[6..9] == ["Pile warp 20/2", "Ground warp 20/2", "Weft 14/1"]
  expect tab.texts(css(".settings dd")).join(" | ")
    == "4.50 mm | 6.10 : 1 | 11 × 17 | 864 | 902 | 2,337 + 236 | 434.9 g | 87.1 g | 89.0 g | "
      + "598 gsm | 562.6 g | 14.88 lb/doz"
}

test "a dobby border's picks and yarn are on the card, and in its stages and chart" {
  tab = open_all_columns()
  give_border(tab, "Harbor bath", "20/2", "50")
  tab.click(cell("Harbor bath", "name"))
  expect tab.texts(css(".settings dd"))[5..12].join(" | ")
    == "2,490 + 96 | 315.9 g | 98.7 g | 91.2 g | 266 | 50 | 26.3 g"
  expect tab.texts(css(".dobby dt")).last() == "Border weft 20/2"
  expect tab.texts(css(".stages tbody tr:has(td.numeric)"))[1].ends_with("79.4 154.3 532.0")
  expect tab.texts(css(".chart .end-weight")) == ["421 gsm", "642 gsm"]
  enter(tab, "Harbor hand", "border_picks", "40")
  tab.click(cell("Harbor hand", "name"))
  expect tab.texts(css(".dobby dd"))[..2] == ["171", "40"]
  expect tab.texts(css(".dobby dt")).last() == "Border weft 14/1"
}

test "the stages shrink from the reed to the size that was asked for" {
  tab = open_tab("/")
  expect tab.texts(css(".stages tbody tr:has(td.numeric)")) == [
    "In the reed 83.6 166.7 532.0",
    "Off the loom 5% draw-in, 8% take-up 79.4 154.3 532.0",
    "Washed 8% width, 6% length, 7% weight 73.1 145.1 494.8",
    "Hemmed Four hems, 1% weight 70.1 140.1 489.8",
  ]
  expect tab.attribute(css(".outlines .stage-greige"), "width") == "794"
  expect tab.attribute(css(".outlines .stage-hemmed"), "height") == "1400"
  expect tab.count(css(`.outlines .border[width="700"][height="50"]`)) == 2
}

// Where a part of the small towel begins and ends along its length.
fn extent_of(tab: BrowserTab, part: Str) -> (Int, Int) {
  [top, height] = ["y", "height"].filter_map(name => {
    (try tab.attribute(css(".outlines {part}"), name)).to_int()
  }) else panic("a rect has both")

  (top, top + height)
}

test "the small towel has its borders next to the hems, with no loops outside them" {
  tab = open_all_columns()
  enter(tab, "Harbor hand", "border_weft", "12/1")
  for (style, border) in [("Harbor bath", 50), ("Harbor hand", 40), ("Hotel bath", 40)] {
    tab.click(cell(style, "name"))
    (start, end) = extent_of(tab, ".stage-hemmed")
    expect extent_of(tab, ".stage-hemmed + .border") == (start, start + border)
    expect extent_of(tab, ".border + .border") == (end - border, end)
  }
}

test "the card says how near a style comes to its target" {
  tab = open_tab("/")
  expect says(tab, "Harbor bath") == "Loop height 4.76 mm makes 500 gsm. That's the target."
  expect says(tab, "Hotel bath")
    == "Picks 17 per cm makes 14.88 lb/doz. "
      + "That's 0.8% under the target of 15.00 lb/doz, and the tolerance is 3%."
  expect says(tab, "Hotel pool").starts_with("As typed, it weighs 550 gsm.")
  enter(tab, "Harbor bath", "loop_height", "5")
  expect says(tab, "Harbor bath").contains("That's 2.6% over the target of 500 gsm")
}

test "a refused style says why, and has no settings" {
  tab = open_tab("/")
  expect says(tab, "Spa sheet")
    == "Refused. The nearest achievable weight is 661 gsm. 700 gsm is "
      + "heavier than Air-jet 260 can make this towel. Loop height 7.00 mm is the heaviest it allows."
  expect tab.count(css(".settings")) == 0
  enter(tab, "Harbor bath", "weight", "300")
  expect says(tab, "Harbor bath").contains("402 gsm. 300 gsm is lighter than")
  tab.click("Borders")
  enter(tab, "Harbor face", "border", "16.5")
  expect says(tab, "Harbor face").contains("leave no room for loops")
}

fn toggle_locks(tab: BrowserTab, style: Str, fields: [Str]) {
  for field in fields {
    tab.click(cell(style, field))
    tab.press("f4")
  }
}

test "a refused row with no open cell gives its own weight, and then the nearest" {
  tab = open_tab("/")
  enter(tab, "Harbor bath", "loop_height", "4")
  expect says(tab, "Harbor bath")
    == "Refused. As typed, it weighs 458 gsm. No cell is open. That's 8.4% under the target of "
      + "500 gsm, and the tolerance is 3%. The nearest achievable weight is 500 gsm, with loop "
      + "height 4.76 mm."
  expect shown(tab, "Harbor bath", "verdict") == "Refused: weighs 458 gsm"
  expect tab.texts(css(".fit-summary")) == List.filled(3, "Refused: weighs 458 gsm")

  // Ground yarn 14/2 gives 497 gsm too, but comes later.
  toggle_locks(tab, "Harbor bath", ["loop_height"])
  expect says(tab, "Harbor bath")
    .ends_with("The nearest achievable weight is 497 gsm, with pile yarn 14/1.")
  toggle_locks(tab, "Harbor bath", ["picks", "ends", "pile", "ground", "weft"])
  expect says(tab, "Harbor bath").ends_with("The nearest achievable weight is 458 gsm, as typed.")
  tab.click(css(".remedies strong", text: "Accept the weight as typed"))
  expect shown(tab, "Harbor bath", "weight") == "458 gsm"
  expect shown(tab, "Harbor bath", "verdict") == "Makes 458 gsm"
}

test "the nearest weight may be far from the one as typed, and locks never change a verdict" {
  tab = open_tab("/")
  enter(tab, "Spa sheet", "loop_height", "7")
  enter(tab, "Spa sheet", "weight", "1500 gsm")
  expect shown(tab, "Spa sheet", "verdict") == "Refused: weighs 661 gsm"
  expect says(tab, "Spa sheet")
    .ends_with("The nearest achievable weight is 1,447 gsm, with pile yarn 6/1.")
  expect tab.texts(css(".fit-summary"))
    == ["Refused: weighs 661 gsm", "Refused: loop height past limit", "Refused: weighs 661 gsm"]
  enter(tab, "Spa sheet", "weight", "675 gsm")
  expect shown(tab, "Spa sheet", "verdict") == "Makes 661 gsm"
  toggle_locks(tab, "Spa sheet", ["loop_height", "picks", "ends", "pile", "ground", "weft"])
  expect shown(tab, "Spa sheet", "loop_height") == "Locked: 7.00"
  expect shown(tab, "Spa sheet", "verdict") == "Makes 661 gsm"
}

test "a card names one value for a setting that's past a limit" {
  tab = open_tab("/")
  enter(tab, "Harbor bath", "loop_height", "12")
  expect says(tab, "Harbor bath")
    .ends_with("the nearest achievable weight is 500 gsm, with loop height 4.76 mm.")
  expect tab.texts(css(".remedies small")) == ["Loop height 4.76 mm makes 500 gsm."]
  expect not tab.screen().contains("4.77")
}

test "with two settings past their limits, the first is marked, and the card names both" {
  tab = open_tab("/")
  for (field, typed) in [("weight", "330 gsm"), ("picks", "30"), ("ends", "20")] {
    enter(tab, "Harbor bath", field, typed)
  }

  expect shown(tab, "Harbor bath", "verdict") == "Refused: picks past limit"
  expect tab.texts(css(".at-fault")) == ["30"]
  expect says(tab, "Harbor bath").ends_with(
    "Within them, the nearest achievable weight is 380 gsm, with picks 12 per cm and ends 15 per cm."
  )
  expect tab.count(css(".remedies")) == 0
}

test "gsm can't set a size, but a towel's weight can" {
  tab = open_tab("/")
  toggle_locks(tab, "Harbor bath", ["width"])
  clear(tab, "Harbor bath", "width")

  // A saved worksheet is judged in the same way.
  tab.reload()
  expect shown(tab, "Harbor bath", "width") == "Solved: ?"
  expect shown(tab, "Harbor bath", "verdict") == "Refused: gsm can't set a size"
  expect says(tab, "Harbor bath")
    == "Refused. Gsm can't set a size. Type the width, or give the weight in g or lb/doz."
  expect tab.texts(css(".fit-summary")) == List.filled(3, "Refused: gsm can't set a size")
  expect not tab.has_text(css(".loom-card"), "nearest") and tab.count(css(".chart")) == 0
  expect column(tab, "warp")[..3] == ["", "A", "A"]
  tab.click("Yarn order")
  expect tab.texts(css(".left-out")) == ["Refused, and so left out: Harbor bath, Spa sheet."]
  enter(tab, "Harbor bath", "weight", "560 g")
  expect shown(tab, "Harbor bath", "width") == "Solved: 80.2"
  expect shown(tab, "Harbor bath", "verdict") == "Makes 560 g"
}
