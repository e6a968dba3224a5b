// Opening and closing a cell in the grid.
import test_tabs { css, open_tab }
import ../helpers { cell, clear, enter, open_all_columns, paste, shown, shown_in }
import ../rules/towel { Measure }

with test_tabs

test "clearing a cell leaves it open, and the last open cell keeps its answer" {
  tab = open_tab("/")
  clear(tab, "Harbor bath", "picks")
  enter(tab, "Harbor bath", "weight", "540")
  expect shown(tab, "Harbor bath", "loop_height") == "4.76"
  expect shown(tab, "Harbor bath", "picks") == "Solved: 20"
}

test "two cells of a row can't be cleared at once, and nor can its pieces" {
  tab = open_tab("/")
  tab.click(cell("Harbor bath", "ends"))
  tab.press("shift+right")
  tab.press("delete")
  expect tab.has_text(css(".styles"), "only one cell can be left open.")
  clear(tab, "Harbor bath", "quantity")
  expect tab.has_text(css(".styles"), "Pieces: This can't be blank.")
  expect shown(tab, "Harbor bath", "loop_height") == "Solved: 4.76"
}

test "clearing another cell keeps a loss whose answer was accepted" {
  tab = open_all_columns()
  clear(tab, "Harbor bath", "washing_loss")
  enter(tab, "Harbor bath", "weight", "520")
  expect shown_in(tab, "Harbor bath", ["washing_loss", "verdict"])
    == ["Solved: 3.2", "Makes 520 gsm"]
  clear(tab, "Harbor bath", "loop_height")
  expect shown(tab, "Harbor bath", "washing_loss") == "3.2"
}

test "clearing another cell puts back a size whose answer was refused" {
  tab = open_tab("/")
  tab.click(cell("Harbor face", "length"))
  tab.click("Unlock")
  clear(tab, "Harbor face", "length")
  enter(tab, "Harbor face", "weight", "15 g")
  expect shown_in(tab, "Harbor face", ["length", "verdict"])
    == ["Solved: 10", "Refused: nearest 19.1 g"]
  clear(tab, "Harbor face", "loop_height")
  expect shown_in(tab, "Harbor face", ["length", "loop_height", "verdict"])
    == ["33", "Solved: 3.00", "Refused: nearest 49.2 g"]
}

test "clearing the weight puts back a flat border whose answer was refused" {
  tab = open_all_columns()
  fields: List<Str> = ["border", "loop_height", "weight", "verdict"]
  clear(tab, "Harbor hand", "border")
  enter(tab, "Harbor hand", "weight", "600")
  expect shown_in(tab, "Harbor hand", fields)
    == ["Solved: 0", "4.71", "600 gsm", "Refused: nearest 525 gsm"]
  clear(tab, "Harbor hand", "weight")
  expect shown_in(tab, "Harbor hand", fields) == ["4", "4.71", "Solved: 500 gsm", "Makes 500 gsm"]
}

test "no other cell can be opened while the open weight shows ?" {
  tab = open_tab("/")
  enter(tab, "Hotel pool", "picks", "30")
  match each("delete", "button", "paste") {
    "delete" => clear(tab, "Hotel pool", "picks")
    "paste" => paste(tab, "Hotel pool", "ends", "12\t?")
    else => {
      tab.click(cell("Hotel pool", "picks"))
      tab.click("Solve for this cell")
    }
  }

  expect ["weight", "ends", "picks"].map(field => shown(tab, "Hotel pool", field))
    == ["Solved: ?", "11", "30"]
  expect tab.has_text(css(".toasts"), "Type a weight first")
  tab.click("Yarn order")
  expect tab.texts(css(".left-out")) == ["Refused, and so left out: Hotel pool, Spa sheet."]
  expect not tab.has_text(css(".panels"), "Hotel pool")
  enter(tab, "Hotel pool", "weight", "550 gsm")
  clear(tab, "Hotel pool", "picks")
  expect shown(tab, "Hotel pool", "picks") == "Solved: 16"
  expect shown(tab, "Hotel pool", "verdict") == "Makes 550 gsm"
  expect tab.has_text(css(".panels"), "Hotel pool")
}

test "one paste can give a weight that shows ? its target, and open another cell" {
  tab = open_tab("/")
  enter(tab, "Hotel pool", "picks", "30")
  paste(tab, "Hotel pool", "weight", "550 gsm\t4800\t20/2\t20/2\t14/1\t11\t?")
  expect ["weight", "picks"].map(field => shown(tab, "Hotel pool", field))
    == ["550 gsm", "Solved: 16"]
}

test "the grid doesn't say that it changed a cell when that was turned down" {
  tab = open_tab("/")
  enter(tab, "Hotel pool", "picks", "30")
  clear(tab, "Hotel pool", "picks")
  expect not tab.is_visible("Changed 1 cell")
  clear(tab, "Harbor bath", "picks")
  expect tab.is_visible("Changed 1 cell")
}

test "typing in the open cell closes it, and the row is then checked against its target" {
  tab = open_tab("/")
  enter(tab, "Harbor bath", "loop_height", "5")
  expect shown(tab, "Harbor bath", "verdict") == "Makes 513 gsm"
  enter(tab, "Harbor bath", "loop_height", "6")
  expect shown(tab, "Harbor bath", "verdict") == "Refused: weighs 568 gsm"
  expect shown(tab, "Harbor bath", "weight") == "500 gsm"
}

test "a value goes in the open cell even if it's the answer that was showing" {
  tab = open_tab("/")
  paste(tab, "Hotel pool", "weight", "550 gsm\t4800\t16/1")
  expect shown(tab, "Hotel pool", "weight") == "550 gsm"
  expect shown(tab, "Hotel pool", "verdict") == "Refused: weighs 405 gsm"
  enter(tab, "Harbor bath", "loop_height", "4.76")
  enter(tab, "Harbor bath", "weight", "510")
  expect shown(tab, "Harbor bath", "loop_height") == "4.76"
}

test "whichever cell is open, it closes on just what's typed or pasted in it" {
  set_time_limit(120s)
  tab = open_all_columns()
  tab.click("Add style")

  // An open size has no answer in gsm.
  enter(tab, "Style 7", "weight", "490 g")
  is_pasted = each(false, true)
  for field in Measure.all.map(measure => "{measure.name}") + ["weight"] {
    clear(tab, "Style 7", field)
    answer = copy shown(tab, "Style 7", field).strip_prefix("Solved: ") else panic("it's open")
    if is_pasted {
      paste(tab, "Style 7", field, answer)
    } else {
      enter(tab, "Style 7", field, answer)
    }

    expect shown(tab, "Style 7", field) == answer
  }
}

test "the open cell can be looked into or copied, and stays open" {
  tab = open_tab("/")
  tab.double_click(cell("Harbor bath", "loop_height"))
  tab.press("enter")
  tab.click(cell("Harbor bath", "loop_height"))
  tab.press("ctrl+c")
  expect shown(tab, "Harbor bath", "loop_height") == "Solved: 4.76" and tab.is_disabled("Undo")
  paste(tab, "Hotel pool", "loop_height", tab.copied() else panic("it was just copied"))
  expect shown(tab, "Hotel pool", "loop_height") == "4.76"
}
