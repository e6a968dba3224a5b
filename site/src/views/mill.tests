import test_tabs { BrowserTab, css, open_tab }
import ../helpers {
  allow_for, cell, choose_new, column, enter, give_border, loom_cell, open_mill, paste, rows_of,
  save_unheard, set_loom, shown, shown_in,
}

with test_tabs

test "a loom's width and limits decide its styles' layouts and refusals" {
  tab = open_mill()
  expect rows_of(tab, ".looms")[1] == "Rapier 220 220.0 2.0 1.0 3.00 6.00 12 20 60 10 15 6 24"
  set_loom(tab, 0, 5, "8")
  expect shown(tab, "Spa sheet", "loop_height") == "Solved: 7.66"
  set_loom(tab, 0, 1, "256.7")
  expect shown(tab, "Harbor bath", "across") == "2"
  set_loom(tab, 0, 1, "100")
  expect shown(tab, "Spa sheet", "verdict") == "Refused: too wide"
}

test "limits can't cross, and two looms can't share a name" {
  tab = open_mill()
  set_loom(tab, 0, 4, "7.5")
  expect tab.has_text(css(".looms"), "The lowest loop can't be above the highest.")
  tab.press("escape")
  set_loom(tab, 0, 0, "Rapier 220")
  expect tab.has_text(css(".toasts"), "Another loom is called Rapier 220.")
  expect tab.is_disabled("Undo")
  set_loom(tab, 0, 0, "Shed 1")
  expect column(tab, "loom")[..3] == ["Shed 1", "Shed 1", "Rapier 220"]
}

test "a loom's most border picks decide a border's refusal, and are never below its most picks" {
  tab = open_mill()
  tab.click("Borders")
  give_border(tab, "Harbor bath", "20/2", "70")
  expect shown(tab, "Harbor bath", "verdict") == "Refused: border picks past limit"
  expect tab.texts(css(".at-fault")) == ["70"]
  set_loom(tab, 0, 8, "70")
  expect shown_in(tab, "Harbor bath", ["loop_height", "verdict"])
    == ["Solved: 4.25", "Makes 500 gsm"]
  tab.click(cell("Harbor bath", "border_picks"))
  expect tab.has_text(css(".hint"), "Air-jet 260 allows 12 to 70 per cm.")
  for (typed, why) in [("21", "can't be fewer than the most picks."), ("121", "from 5 to 120")] {
    set_loom(tab, 0, 8, typed)
    expect tab.has_text(css(".looms"), why)
    tab.press("escape")
  }

  expect rows_of(tab, ".looms")[0] == "Air-jet 260 260.0 2.0 1.0 3.00 7.00 12 22 70 10 15 6 24"
}

test "a loom can be added, and removed once no style is on it" {
  tab = open_mill()
  tab.click("Add loom")
  tab.click(loom_cell(1, 0))
  tab.click("Remove Rapier 220")
  expect tab.has_text(css(".toasts"), "Move the styles off Rapier 220 first.")
  enter(tab, "Harbor face", "loom", "Loom 4")
  tab.click("Remove Rapier 220")
  expect rows_of(tab, ".looms").size == 3 and shown(tab, "Harbor face", "across") == "7"
}

test "the last loom can't be removed, and a new style goes on it" {
  tab = open_mill()
  choose_new(tab, "No styles, with these looms")
  tab.click("Replace")
  for loom in ["Air-jet 260", "Rapier 220", "Rapier 340"] {
    tab.click(loom_cell(0, 0))
    tab.click("Remove {loom}")
  }

  expect tab.has_text(css(".toasts"), "The mill needs at least one loom.")
  expect tab.texts(css(".looms td[data-label=Loom]")) == ["Rapier 340"]
  tab.click("Add style")
  expect shown_in(tab, "Style 1", ["loom", "across", "loop_height"])
    == ["Rapier 340", "3", "Solved: 4.76"]
}

test "F4 among the looms doesn't lock a style's cell" {
  tab = open_mill()
  tab.click(loom_cell(0, 1))
  tab.press("f4")
  expect tab.is_disabled("Undo")
}

test "a new loom skips a name that another has in capitals" {
  tab = open_mill()
  set_loom(tab, 1, 0, "LOOM 4")
  tab.click("Add loom")
  expect tab.texts(css(".looms td[data-label=Loom]"))
    == ["Air-jet 260", "LOOM 4", "Rapier 340", "Loom 5"]
}

test "two looms can't have names that read the same, and stray spaces aren't part of a name" {
  tab = open_mill()
  for name in ["Rapier 220 ", "Rapier  220", "\u{a0}Rapier 220", "Rapier\u{a0} 220", "RAPIER 220"] {
    set_loom(tab, 0, 0, name)
    expect shown(tab, "Harbor bath", "loom") == "Air-jet 260"
  }

  set_loom(tab, 0, 0, " Shed  1 ")
  paste(tab, "Hotel pool", "loom", "Shed 1")
  expect shown(tab, "Hotel pool", "loom") == "Shed 1"
}

test "a loom can't be renamed while a locked cell shows its name" {
  tab = open_mill()
  tab.click(cell("Harbor hand", "loom"))
  tab.click("Lock")
  set_loom(tab, 0, 0, "Shed 1")
  expect shown(tab, "Harbor hand", "loom") == "Locked: Air-jet 260"
  expect tab.has_text(css(".toasts"), "Harbor hand is locked to Air-jet 260.")
  set_loom(tab, 0, 1, "200")
  expect shown(tab, "Harbor hand", "across") == "3"
  tab.click(cell("Harbor hand", "loom"))
  tab.click("Unlock")
  set_loom(tab, 0, 0, "Shed 1")
  expect shown(tab, "Harbor hand", "loom") == "Shed 1"
}

test "each allowance changes what it says it does" {
  tab = open_mill()
  allow_for(tab, "Weight tolerance", "0.5")
  expect shown(tab, "Hotel bath", "verdict") == "Refused: nearest 14.88 lb/doz"
  allow_for(tab, "Warp take-up", "12")
  expect shown(tab, "Harbor bath", "loop_height") == "Solved: 4.70"
  allow_for(tab, "Draw-in", "7")
  expect shown(tab, "Harbor bath", "across") == "2"
  allow_for(tab, "Warp waste", "10")
  allow_for(tab, "Weft waste", "4.5")
  tab.click("Yarn order")
  expect tab.has_text(css(".order .note"), "10% on the warps and 4.5% on the weft")
}

test "an allowance that's out of range isn't taken" {
  tab = open_mill()
  allow_for(tab, "Draw-in", "100")
  tab.click(loom_cell(0, 0))
  expect tab.value("Draw-in") == "5.0" and tab.is_disabled("Undo")
}

test "a limit that another tab sets while a loom is being typed in isn't put back" {
  tab = open_mill()
  tab.double_click(loom_cell(0, 3))
  tab.type(css(".looms td input"), "0.5")
  set_loom(open_mill(), 0, 5, "6.5")
  tab.press("enter")
  expect rows_of(tab, ".looms")[0] == "Air-jet 260 260.0 2.0 0.5 3.00 6.50 12 22 60 10 15 6 24"
}

test "a limit that another tab saved an instant ago isn't put back" {
  tab = open_mill()
  set_loom(tab, 0, 7, "37")
  save_unheard(tab, `"most_picks":37`, `"most_picks":17`)
  set_loom(tab, 0, 3, "0.5")
  expect rows_of(tab, ".looms")[0] == "Air-jet 260 260.0 2.0 0.5 3.00 7.00 12 17 60 10 15 6 24"
  expect shown(tab, "Harbor bath", "verdict") == "Refused: picks past limit"
}

test "limits can't be made to cross from two tabs" {
  tab = open_mill()
  tab.double_click(loom_cell(0, 4))
  tab.type(css(".looms td input"), "6")
  set_loom(open_mill(), 0, 5, "5")
  tab.press("enter")
  expect tab.has_text(css(".toasts"), "That crosses a limit set in another tab.")
  expect rows_of(tab, ".looms")[0] == "Air-jet 260 260.0 2.0 1.0 3.00 5.00 12 22 60 10 15 6 24"
}

test "an allowance that another tab saved an instant ago isn't put back" {
  tab = open_mill()
  allow_for(tab, "Warp waste", "12.3")
  save_unheard(tab, "12.3", "14.5")
  allow_for(tab, "Weft waste", "4.5")
  expect tab.value("Warp waste") == "14.5" and tab.value("Weft waste") == "4.5"
}
