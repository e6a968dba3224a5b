// A dobby border's two cells in the grid.
import test_tabs { css }
import ../helpers { cell, clear, enter, give_border, open_all_columns, paste, shown, shown_in }

with test_tabs

const border_cells: List<Str> = ["border_weft", "border_picks"]

test "a dobby border is weighed, and leaves the layout and the warp mark alone" {
  tab = open_all_columns()
  give_border(tab, "Harbor bath", "20/2", "50")
  expect shown_in(tab, "Harbor bath", ["loop_height", "verdict", "across", "warp"])
    == ["Solved: 4.43", "Makes 500 gsm", "3", "A"]
  give_border(tab, "Harbor hand", "20/2", "50")
  expect shown(tab, "Harbor hand", "loop_height") == "Solved: 4.28"
  enter(tab, "Harbor bath", "loop_height", "4.76")
  expect shown(tab, "Harbor bath", "verdict") == "Refused: weighs 518 gsm"
  tab.click(cell("Harbor bath", "name"))
  expect tab.has_text(css(".verdict > p"), "weight is 500 gsm, with loop height 4.43 mm.")
}

test "a border's cell goes back to same by any route, and the open cell stays open" {
  set_time_limit(120s)
  tab = open_all_columns()
  tab.click(cell("Harbor bath", "border_picks"))
  tab.press("ctrl+c")
  copied = tab.copied() else panic("it was just copied")
  for (route, text) in [
    ("delete", ""), ("undo", ""), ("type", "same"), ("type", ""), ("paste", copied[..]),
    ("paste", "\r\n"), ("paste", ""),
  ] {
    enter(tab, "Harbor hand", "border_picks", "40")
    expect shown(tab, "Harbor hand", "loop_height") == "Solved: 4.53"
    match route {
      "delete" => clear(tab, "Harbor hand", "border_picks")
      "type" => enter(tab, "Harbor hand", "border_picks", text)
      "paste" => paste(tab, "Harbor hand", "border_picks", text)
      else => tab.click("Undo")
    }

    expect shown_in(tab, "Harbor hand", ["border_picks", "loop_height"]) == ["same", "Solved: 4.71"]
  }
}

test "a paste with no text leaves a locked border's cell, and any other cell, as it was" {
  tab = open_all_columns()
  enter(tab, "Harbor hand", "border_picks", "40")
  tab.click(cell("Harbor hand", "border_picks"))
  tab.press("f4")
  for field in ["border_picks", "border"] { paste(tab, "Harbor hand", field, "") }
  expect shown_in(tab, "Harbor hand", ["border_picks", "border"]) == ["Locked: 40", "4"]
}

test "two empty cells can be pasted on a border, with the weight still open" {
  tab = open_all_columns()
  give_border(tab, "Hotel pool", "20/2", "50")
  expect shown(tab, "Hotel pool", "weight") == "Solved: 550 gsm"
  enter(tab, "Hotel pool", "border", "8")
  expect shown(tab, "Hotel pool", "weight") == "Solved: 546 gsm"
  enter(tab, "Hotel pool", "border_picks", "90")
  expect shown(tab, "Hotel pool", "weight") == "Solved: ?"
  paste(tab, "Hotel pool", "border_weft", each("\t", "\t\r\n"))
  expect shown_in(tab, "Hotel pool", border_cells + ["weight"])
    == ["same", "same", "Solved: 522 gsm"]
}

test "a border's cells can't be solved for, and its picks are a whole number from 5 to 120" {
  tab = open_all_columns()
  give_border(tab, "Harbor bath", "20/2", "50")
  for field in border_cells {
    tab.click(cell("Harbor bath", field))
    expect tab.is_disabled("Solve for this cell")
  }

  for typed in ["4", "121", "45.5"] {
    enter(tab, "Harbor bath", "border_picks", typed)
    expect tab.has_text(css(".styles"), "or a whole number from 5 to 120")
    tab.press("escape")
    expect shown(tab, "Harbor bath", "border_picks") == "50"
  }
}
