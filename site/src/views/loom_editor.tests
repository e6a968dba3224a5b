import test_tabs { css, open_tab, role }
import unicode
import ../helpers {
  cell, clear, column, open_mill, order_total, paste, press_keys, shown, shown_in, type_over,
}

with test_tabs

test "typing a loom's name over a Loom cell chooses that loom, and other text chooses none" {
  tab = open_tab("/")
  type_over(tab, "Harbor face", "loom", "Rapier 340")
  expect shown_in(tab, "Harbor face", ["loom", "across"]) == ["Rapier 340", "7"]
  type_over(tab, "Harbor bath", "loom", "rapier 220", last_key: "tab")
  expect shown_in(tab, "Harbor bath", ["loom", "across"]) == ["Rapier 220", "2"]
  type_over(tab, "Hotel bath", "loom", "Rapier 9")
  expect shown(tab, "Hotel bath", "loom") == "Rapier 340"
  expect tab.has_text(css(".toasts"), "No loom is called Rapier 9. Nothing was changed.")
}

test "typing the loom that a style is on leaves the style and the order as they were" {
  tab = open_tab("/")
  tab.click(cell("Spa sheet", "name"))
  tab.click(css(".remedies strong", text: "Move to Rapier 340"))
  tab.click("Yarn order")
  expect order_total(tab).starts_with("Order 27,406.0 kg")
  type_over(tab, "Spa sheet", "loom", "Rapier 340")
  expect shown_in(tab, "Spa sheet", ["loom", "across", "loop_height"])
    == ["Rapier 340", "2", "Solved: 7.66"]
  expect order_total(tab).starts_with("Order 27,406.0 kg")
}

// Each short name begins a longer one, which may come before it in the list or after it.
const alike_looms: List<Str> = ["Air 26", "Air 2", "1", "12", "2", "Métier"]

test "however a Loom cell is typed in, its style only goes to the loom that's named" {
  set_time_limit(120s)
  tab = open_mill()
  for _ in 0..3 { tab.click("Add loom") }
  tab.click(css(".looms td", text: "Air-jet 260"))
  tab.paste(css(".looms [role=grid]"), alike_looms.join("\n"))
  (opening, last_key) =
    each(("click", "enter"), ("click", "tab"), ("enter", "tab"), ("double click", "enter"))
  var loom = "Air 2"
  for typed in alike_looms + ["AIR 26", "Air 29", "air 2", "MÉTIER", "Air", "21", "x"] {
    target = cell("Harbor face", "loom")
    if opening == "double click" { tab.double_click(target) } else { tab.click(target) }
    if opening == "enter" { tab.press("enter") }
    press_keys(tab, typed)
    tab.press(last_key)
    loom = alike_looms.first_where(name => unicode.lower(name) == unicode.lower(typed)) else loom
    expect column(tab, "loom") == ["Air 26", "Air 26", loom, "1", "1", "Air 26"]
  }
}

test "a loom can be picked from the list or pasted, and looking at the list changes nothing" {
  tab = open_tab("/")
  tab.double_click(cell("Harbor face", "loom"))
  expect tab.texts(role(:option)) == ["Air-jet 260", "Rapier 220", "Rapier 340"]
  tab.hover(role(:option, "Rapier 340"))
  tab.press("enter")
  type_over(tab, "Harbor face", "loom", "Rapier 340", last_key: "escape")
  expect shown(tab, "Harbor face", "loom") == "Rapier 220" and tab.is_disabled("Undo")
  tab.double_click(cell("Harbor face", "loom"))
  tab.click(role(:option, "Air-jet 260"))
  expect shown(tab, "Harbor face", "loom") == "Air-jet 260"
  for key in ["r", "down", "down", "enter"] { tab.press(key) }
  expect shown(tab, "Harbor face", "loom") == "Rapier 340"
  for pasted in ["rapier 220", "Rapier"] {
    paste(tab, "Harbor face", "loom", pasted)
    expect shown(tab, "Harbor face", "loom") == "Rapier 220"
  }
}

test "a paste that names an unknown loom changes no row, and a Loom cell can't be cleared" {
  tab = open_tab("/")
  paste(tab, "Harbor bath", "loom", "Rapier 220\nNope")
  expect tab.has_text(css(".toasts"), "No loom is called Nope. Nothing was changed.")
  clear(tab, "Harbor face", "loom")
  expect tab.has_text(css(".styles"), "Choose one of the mill's looms.")
  expect column(tab, "loom")[..3] == ["Air-jet 260", "Air-jet 260", "Rapier 220"]
}

test "a name that's been typed is taken when another cell is clicked" {
  tab = open_tab("/")
  tab.click(cell("Harbor face", "loom"))
  press_keys(tab, "Rapier 340")
  tab.click(cell("Harbor bath", "name"))
  expect shown(tab, "Harbor face", "loom") == "Rapier 340"
}
