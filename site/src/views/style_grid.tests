import test_tabs { css, open_tab, role }
import unicode
import ../helpers {
  cell, clear, column, enter, give_border, open_all_columns, open_mill, order_total, paste,
  press_keys, shown, shown_in, type_over,
}
import ../rules/towel { Measure }

with test_tabs

// The figures in these tests were worked out apart from the page, from the formulas in README.md.
test "the sample opens solved, with one style refused" {
  tab = open_tab("/")
  expect column(tab, "loop_height")
    == ["Solved: 4.76", "Solved: 4.71", "Solved: 3.73", "4.50", "4.00", "Solved: 7.00"]
  expect column(tab, "across") == ["3", "4", "5", "4", "3", ""]
  expect column(tab, "verdict") == [
    "Makes 500 gsm",
    "Makes 500 gsm",
    "Makes 54 g",
    "Makes 14.88 lb/doz",
    "Makes 550 gsm",
    "Refused: nearest 661 gsm",
  ]
}

test "a new weight moves the loop height, until that reaches the loom's limit" {
  tab = open_tab("/")
  enter(tab, "Harbor bath", "weight", "513")
  expect shown(tab, "Harbor bath", "loop_height") == "Solved: 5.00"
  enter(tab, "Harbor bath", "weight", "625")
  expect shown(tab, "Harbor bath", "verdict") == "Refused: nearest 624 gsm"
  expect shown(tab, "Harbor bath", "weight") == "625 gsm"
  enter(tab, "Harbor bath", "loom", "Rapier 340")
  expect shown(tab, "Harbor bath", "verdict") == "Makes 625 gsm"
  tab.reload()
  expect shown(tab, "Harbor bath", "loom") == "Rapier 340"
}

test "clearing a cell leaves it open, and the last open cell keeps its answer" {
  tab = open_tab("/")
  clear(tab, "Harbor bath", "picks")
  enter(tab, "Harbor bath", "weight", "540")
  expect shown(tab, "Harbor bath", "loop_height") == "4.76"
  expect shown(tab, "Harbor bath", "picks") == "Solved: 20"
}

test "the borders and the losses have columns of their own, and a greater loss needs higher loops" {
  tab = open_tab("/")
  tab.click("Borders")
  expect tab.texts(css(".styles tbody tr", showing: "Harbor hand"))
    == ["Harbor hand Locked: 50 Locked: 90 500 gsm 4 same same 2.5 1.5 Solved: 4.71 Makes 500 gsm"]
  tab.click("Losses")
  expect tab.texts(css(".styles tbody tr", showing: "Harbor hand"))
    == ["Harbor hand Locked: 50 Locked: 90 500 gsm 6 8 7 1 Solved: 4.71 Makes 500 gsm"]
  enter(tab, "Harbor bath", "washing_loss", "10%")
  expect shown(tab, "Harbor bath", "loop_height") == "Solved: 5.06"
}

test "a paste with one bad cell changes nothing, and says which" {
  tab = open_tab("/")
  paste(tab, "Harbor bath", "ends", "13\t19\n13\t19.5")
  expect tab.has_text(css(".styles"), "In Harbor hand, Picks per cm: must be a whole number")
  expect column(tab, "ends")[..2] == ["12", "12"]
  paste(tab, "Harbor bath", "ends", "13\t19\n14\t20")
  expect column(tab, "ends")[..2] == ["13", "14"] and column(tab, "picks")[..2] == ["19", "20"]
}

test "two cells of a row can't be cleared at once, and nor can its pieces" {
  tab = open_tab("/")
  tab.click(cell("Harbor bath", "ends"))
  tab.press("shift+right")
  tab.press("delete")
  expect tab.has_text(css(".styles"), "only one cell can be left open.")
  clear(tab, "Harbor bath", "quantity")
  expect tab.has_text(css(".styles"), "Pieces: This can't be blank.")
  expect shown(tab, "Harbor bath", "loop_height") == "Solved: 4.76"
}

test "a mistake stays in its cell to be mended, and Escape leaves the cell as it was" {
  tab = open_tab("/")
  enter(tab, "Harbor bath", "picks", "18.5")
  expect tab.has_text(css(".styles"), "must be a whole number from 5 to 40")
  expect tab.value(css(".styles input")) == "18.5"
  tab.press("escape")
  expect shown(tab, "Harbor bath", "picks") == "18" and tab.is_disabled("Undo")
}

test "a typed setting past the loom's limit is marked, and the hint gives the limit" {
  tab = open_tab("/")
  enter(tab, "Harbor face", "picks", "21")
  expect shown(tab, "Harbor face", "verdict") == "Refused: picks past limit"
  expect shown(tab, "Harbor face", "loop_height") == "Solved: ?"
  expect tab.texts(css(".at-fault")) == ["21"]
  tab.click(cell("Harbor face", "picks"))
  expect tab.has_text(css(".hint"), "Rapier 220 allows 12 to 20 per cm.")
}

test "typing in the open cell closes it, and the row is then checked against its target" {
  tab = open_tab("/")
  enter(tab, "Harbor bath", "loop_height", "5")
  expect shown(tab, "Harbor bath", "verdict") == "Makes 513 gsm"
  enter(tab, "Harbor bath", "loop_height", "6")
  expect shown(tab, "Harbor bath", "verdict") == "Refused: weighs 568 gsm"
  expect shown(tab, "Harbor bath", "weight") == "500 gsm"
}

test "every column shows its own cell" {
  tab = open_all_columns()
  expect tab.texts(css(".styles tbody tr", showing: "Harbor hand")) == [
    "Harbor hand Locked: 50 Locked: 90 500 gsm 18,000 16/1 20/2 14/1 12 18 4 same same 2.5 1.5 "
      + "6 8 7 1 Solved: 4.71 Air-jet 260 4 A Makes 500 gsm",
  ]
}

test "a bare number keeps the row's unit of weight" {
  tab = open_tab("/")
  enter(tab, "Harbor face", "weight", "60.5")
  enter(tab, "Hotel bath", "weight", "16")
  expect column(tab, "weight")[2..4] == ["60.5 g", "16.00 lb/doz"]
}

test "a value goes in the open cell even if it's the answer that was showing" {
  tab = open_tab("/")
  paste(tab, "Hotel pool", "weight", "550 gsm\t4800\t16/1")
  expect shown(tab, "Hotel pool", "weight") == "550 gsm"
  expect shown(tab, "Hotel pool", "verdict") == "Refused: weighs 405 gsm"
  enter(tab, "Harbor bath", "loop_height", "4.76")
  enter(tab, "Harbor bath", "weight", "510")
  expect shown(tab, "Harbor bath", "loop_height") == "4.76"
}

test "whichever cell is open, it closes on just what's typed or pasted in it" {
  set_time_limit(120s)
  tab = open_all_columns()
  tab.click("Add style")

  // An open size has no answer in gsm.
  enter(tab, "Style 7", "weight", "490 g")
  is_pasted = each(false, true)
  for field in Measure.all.map(measure => "{measure.name}") + ["weight"] {
    clear(tab, "Style 7", field)
    answer = copy shown(tab, "Style 7", field).strip_prefix("Solved: ") else panic("it's open")
    if is_pasted {
      paste(tab, "Style 7", field, answer)
    } else {
      enter(tab, "Style 7", field, answer)
    }

    expect shown(tab, "Style 7", field) == answer
  }
}

test "the open cell can be looked into or copied, and stays open" {
  tab = open_tab("/")
  tab.double_click(cell("Harbor bath", "loop_height"))
  tab.press("enter")
  tab.click(cell("Harbor bath", "loop_height"))
  tab.press("ctrl+c")
  expect shown(tab, "Harbor bath", "loop_height") == "Solved: 4.76" and tab.is_disabled("Undo")
  paste(tab, "Hotel pool", "loop_height", tab.copied() else panic("it was just copied"))
  expect shown(tab, "Hotel pool", "loop_height") == "4.76"
}

test "no other cell can be opened while the open weight shows ?" {
  tab = open_tab("/")
  enter(tab, "Hotel pool", "picks", "30")
  match each("delete", "button", "paste") {
    "delete" => clear(tab, "Hotel pool", "picks")
    "paste" => paste(tab, "Hotel pool", "ends", "12\t?")
    else => {
      tab.click(cell("Hotel pool", "picks"))
      tab.click("Solve for this cell")
    }
  }

  expect ["weight", "ends", "picks"].map(field => shown(tab, "Hotel pool", field))
    == ["Solved: ?", "11", "30"]
  expect tab.has_text(css(".toasts"), "Type a weight first")
  tab.click("Yarn order")
  expect tab.texts(css(".left-out")) == ["Refused, and so left out: Hotel pool, Spa sheet."]
  expect not tab.has_text(css(".panels"), "Hotel pool")
  enter(tab, "Hotel pool", "weight", "550 gsm")
  clear(tab, "Hotel pool", "picks")
  expect shown(tab, "Hotel pool", "picks") == "Solved: 16"
  expect shown(tab, "Hotel pool", "verdict") == "Makes 550 gsm"
  expect tab.has_text(css(".panels"), "Hotel pool")
}

test "one paste can give a weight that shows ? its target, and open another cell" {
  tab = open_tab("/")
  enter(tab, "Hotel pool", "picks", "30")
  paste(tab, "Hotel pool", "weight", "550 gsm\t4800\t20/2\t20/2\t14/1\t11\t?")
  expect ["weight", "picks"].map(field => shown(tab, "Hotel pool", field))
    == ["550 gsm", "Solved: 16"]
}

test "the largest count of pieces shows whole, locked or not" {
  tab = open_tab("/")
  tab.resize(each(390, 1280), 800)
  tab.double_click(cell("Harbor hand", "quantity"))
  tab.type(css(".styles td input"), "10000000")
  expect not tab.overflows_horizontally(css(".styles td input"))
  tab.press("enter")
  tab.click(cell("Harbor hand", "quantity"))
  for expected in ["10,000,000", "Locked: 10,000,000"] {
    expect shown(tab, "Harbor hand", "quantity") == expected
    expect not tab.overflows_horizontally(css(".styles td:has(.field-quantity)"))
    tab.press("f4")
  }
}

test "the grid doesn't say that it changed a cell when that was turned down" {
  tab = open_tab("/")
  enter(tab, "Hotel pool", "picks", "30")
  clear(tab, "Hotel pool", "picks")
  expect not tab.is_visible("Changed 1 cell")
  clear(tab, "Harbor bath", "picks")
  expect tab.is_visible("Changed 1 cell")
}

const border_cells: List<Str> = ["border_weft", "border_picks"]

test "a dobby border is weighed, and leaves the layout and the warp mark alone" {
  tab = open_all_columns()
  give_border(tab, "Harbor bath", "20/2", "50")
  expect shown_in(tab, "Harbor bath", ["loop_height", "verdict", "across", "warp"])
    == ["Solved: 4.43", "Makes 500 gsm", "3", "A"]
  give_border(tab, "Harbor hand", "20/2", "50")
  expect shown(tab, "Harbor hand", "loop_height") == "Solved: 4.28"
  enter(tab, "Harbor bath", "loop_height", "4.76")
  expect shown(tab, "Harbor bath", "verdict") == "Refused: weighs 518 gsm"
  tab.click(cell("Harbor bath", "name"))
  expect tab.has_text(css(".verdict > p"), "weight is 500 gsm, with loop height 4.43 mm.")
}

test "a border's cell goes back to same by any route, and the open cell stays open" {
  set_time_limit(120s)
  tab = open_all_columns()
  tab.click(cell("Harbor bath", "border_picks"))
  tab.press("ctrl+c")
  copied = tab.copied() else panic("it was just copied")
  for (route, text) in [
    ("delete", ""), ("undo", ""), ("type", "same"), ("type", ""), ("paste", copied[..]),
    ("paste", "\r\n"), ("paste", ""),
  ] {
    enter(tab, "Harbor hand", "border_picks", "40")
    expect shown(tab, "Harbor hand", "loop_height") == "Solved: 4.53"
    match route {
      "delete" => clear(tab, "Harbor hand", "border_picks")
      "type" => enter(tab, "Harbor hand", "border_picks", text)
      "paste" => paste(tab, "Harbor hand", "border_picks", text)
      else => tab.click("Undo")
    }

    expect shown_in(tab, "Harbor hand", ["border_picks", "loop_height"]) == ["same", "Solved: 4.71"]
  }
}

test "a paste with no text leaves a locked border's cell, and any other cell, as it was" {
  tab = open_all_columns()
  enter(tab, "Harbor hand", "border_picks", "40")
  tab.click(cell("Harbor hand", "border_picks"))
  tab.press("f4")
  for field in ["border_picks", "border"] { paste(tab, "Harbor hand", field, "") }
  expect shown_in(tab, "Harbor hand", ["border_picks", "border"]) == ["Locked: 40", "4"]
}

test "two empty cells can be pasted on a border, with the weight still open" {
  tab = open_all_columns()
  give_border(tab, "Hotel pool", "20/2", "50")
  expect shown(tab, "Hotel pool", "weight") == "Solved: 550 gsm"
  enter(tab, "Hotel pool", "border", "8")
  expect shown(tab, "Hotel pool", "weight") == "Solved: 546 gsm"
  enter(tab, "Hotel pool", "border_picks", "90")
  expect shown(tab, "Hotel pool", "weight") == "Solved: ?"
  paste(tab, "Hotel pool", "border_weft", each("\t", "\t\r\n"))
  expect shown_in(tab, "Hotel pool", border_cells + ["weight"])
    == ["same", "same", "Solved: 522 gsm"]
}

test "a border's cells can't be solved for, and its picks are a whole number from 5 to 120" {
  tab = open_all_columns()
  give_border(tab, "Harbor bath", "20/2", "50")
  for field in border_cells {
    tab.click(cell("Harbor bath", field))
    expect tab.is_disabled("Solve for this cell")
  }

  for typed in ["4", "121", "45.5"] {
    enter(tab, "Harbor bath", "border_picks", typed)
    expect tab.has_text(css(".styles"), "or a whole number from 5 to 120")
    tab.press("escape")
    expect shown(tab, "Harbor bath", "border_picks") == "50"
  }
}

test "typing a loom's name over a Loom cell chooses that loom, and other text chooses none" {
  tab = open_tab("/")
  type_over(tab, "Harbor face", "loom", "Rapier 340")
  expect shown_in(tab, "Harbor face", ["loom", "across"]) == ["Rapier 340", "7"]
  type_over(tab, "Harbor bath", "loom", "rapier 220", last_key: "tab")
  expect shown_in(tab, "Harbor bath", ["loom", "across"]) == ["Rapier 220", "2"]
  type_over(tab, "Hotel bath", "loom", "Rapier 9")
  expect shown(tab, "Hotel bath", "loom") == "Rapier 340"
  expect tab.has_text(css(".toasts"), "No loom is called Rapier 9. Nothing was changed.")
}

test "typing the loom that a style is on leaves the style and the order as they were" {
  tab = open_tab("/")
  tab.click(cell("Spa sheet", "name"))
  tab.click(css(".remedies strong", text: "Move to Rapier 340"))
  tab.click("Yarn order")
  expect order_total(tab).starts_with("Order 27,406.0 kg")
  type_over(tab, "Spa sheet", "loom", "Rapier 340")
  expect shown_in(tab, "Spa sheet", ["loom", "across", "loop_height"])
    == ["Rapier 340", "2", "Solved: 7.66"]
  expect order_total(tab).starts_with("Order 27,406.0 kg")
}

// Each short name begins a longer one, which may come before it in the list or after it.
const alike_looms: List<Str> = ["Air 26", "Air 2", "1", "12", "2", "Métier"]

test "however a Loom cell is typed in, its style only goes to the loom that's named" {
  set_time_limit(120s)
  tab = open_mill()
  for _ in 0..3 { tab.click("Add loom") }
  tab.click(css(".looms td", text: "Air-jet 260"))
  tab.paste(css(".looms [role=grid]"), alike_looms.join("\n"))
  (opening, last_key) =
    each(("click", "enter"), ("click", "tab"), ("enter", "tab"), ("double click", "enter"))
  var loom = "Air 2"
  for typed in alike_looms + ["AIR 26", "Air 29", "air 2", "MÉTIER", "Air", "21", "x"] {
    target = cell("Harbor face", "loom")
    if opening == "double click" { tab.double_click(target) } else { tab.click(target) }
    if opening == "enter" { tab.press("enter") }
    press_keys(tab, typed)
    tab.press(last_key)
    loom = alike_looms.first_where(name => unicode.lower(name) == unicode.lower(typed)) else loom
    expect column(tab, "loom") == ["Air 26", "Air 26", loom, "1", "1", "Air 26"]
  }
}

test "a loom can be picked from the list or pasted, and looking at the list changes nothing" {
  tab = open_tab("/")
  tab.double_click(cell("Harbor face", "loom"))
  expect tab.texts(role(:option)) == ["Air-jet 260", "Rapier 220", "Rapier 340"]
  tab.hover(role(:option, "Rapier 340"))
  tab.press("enter")
  type_over(tab, "Harbor face", "loom", "Rapier 340", last_key: "escape")
  expect shown(tab, "Harbor face", "loom") == "Rapier 220" and tab.is_disabled("Undo")
  tab.double_click(cell("Harbor face", "loom"))
  tab.click(role(:option, "Air-jet 260"))
  expect shown(tab, "Harbor face", "loom") == "Air-jet 260"
  for key in ["r", "down", "down", "enter"] { tab.press(key) }
  expect shown(tab, "Harbor face", "loom") == "Rapier 340"
  for pasted in ["rapier 220", "Rapier"] {
    paste(tab, "Harbor face", "loom", pasted)
    expect shown(tab, "Harbor face", "loom") == "Rapier 220"
  }
}

test "clearing another cell puts back a size whose answer was refused" {
  tab = open_tab("/")
  tab.click(cell("Harbor face", "length"))
  tab.click("Unlock")
  clear(tab, "Harbor face", "length")
  enter(tab, "Harbor face", "weight", "15 g")
  expect shown_in(tab, "Harbor face", ["length", "verdict"])
    == ["Solved: 10", "Refused: nearest 19.1 g"]
  clear(tab, "Harbor face", "loop_height")
  expect shown_in(tab, "Harbor face", ["length", "loop_height", "verdict"])
    == ["33", "Solved: 3.00", "Refused: nearest 49.2 g"]
}

test "clearing another cell keeps a loss whose answer was accepted" {
  tab = open_all_columns()
  clear(tab, "Harbor bath", "washing_loss")
  enter(tab, "Harbor bath", "weight", "520")
  expect shown_in(tab, "Harbor bath", ["washing_loss", "verdict"])
    == ["Solved: 3.2", "Makes 520 gsm"]
  clear(tab, "Harbor bath", "loop_height")
  expect shown(tab, "Harbor bath", "washing_loss") == "3.2"
}

test "pieces with a stray comma are turned down, typed or pasted" {
  tab = open_tab("/")
  for text in ["0,500", "1,2,000"] {
    enter(tab, "Harbor hand", "quantity", text)
    expect tab.has_text(css(".styles"), "must be a whole number")
    tab.press("escape")
    paste(tab, "Harbor hand", "quantity", text)
    expect tab.has_text(css(".styles"), "In Harbor hand, Pieces: must be a whole number")
    expect shown(tab, "Harbor hand", "quantity") == "18,000"
  }
}
