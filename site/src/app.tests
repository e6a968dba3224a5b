import json
import test_tabs { BrowserTab, css, open_tab }
import ./helpers {
  cell, column, enter, open_all_columns, order_total, paste, rows_of, shown, shown_in,
}
import ./sample { sample_sheet }

with test_tabs

test "README's example goes from a buyer's size and weight to the loop height and the yarn" {
  tab = open_tab("/")
  tab.click("Add style")
  for (field, typed) in [
    ("width", "50"), ("length", "100"), ("weight", "450 gsm"), ("quantity", "10,000"),
  ] {
    enter(tab, "Style 7", field, typed)
  }

  expect shown_in(tab, "Style 7", ["loop_height", "across", "loom", "warp", "verdict"])
    == ["Solved: 3.86", "4", "Air-jet 260", "A", "Makes 450 gsm"]
  tab.click("Yarn order")
  expect rows_of(tab, ".by-style").last() == "Style 7 10,000 1,451.5 543.7 540.9 –"
  expect order_total(tab) == "Order 26,403.0 kg, in 584 bags"
}

test "every report fits a phone" {
  tab = open_tab("/")
  tab.resize(390, 800)
  for report in ["Yarn order", "Shared warps", "Looms and allowances", "Loom card"] {
    tab.click(report)
    expect not tab.overflows_horizontally(css("html"))
  }
}

test "a laptop shows each set of columns, the looms and the yarn order with no scrolling sideways" {
  tab = open_tab("/")
  tab.resize(1280, 800)
  for columns in ["Borders", "Losses", "Construction"] {
    tab.click(columns)
    expect not tab.overflows_horizontally(css(".styles .sheet"))
  }

  for (report, table) in [
    ("Looms and allowances", ".looms .sheet"),
    ("Yarn order", ".order .report"),
    ("Yarn order", ".by-style .report"),
  ] {
    tab.click(report)
    expect not tab.overflows_horizontally(css(table))
  }
}

fn enter_longest_figures(tab: BrowserTab) {
  tab.click("All columns")

  // These two share a warp, and take as much yarn as the loom allows.
  heaviest = "?\t10000000\t6/1\t6/1\t6/1\t15\t22\t0\tsame\tsame\t30\t1.5\t30\t8\t7\t1\t7"
  paste(tab, "Harbor bath", "weight", "{heaviest}\n{heaviest}")
  paste(tab, "Harbor hand", "border", "30\t6/1\t60")

  // This one has the longest value in every cell, each with a lock beside it.
  tab.click("Add style")
  longest = ["299.9", "299.9", "9999.99 lb/doz", "10000000", "100/4", "100/4", "100/4", "40", "40"]
  rest = ["29.9", "100/4", "120"] + List.filled(6, "29.9") + ["15"]
  paste(tab, "Style 7", "width", (longest + rest).join("\t"))
  tab.click(cell("Style 7", "width"))
  tab.press("shift+end")
  tab.press("f4")
  expect shown(tab, "Style 7", "loop_height") == "Locked: 15.00"
  expect shown(tab, "Harbor hand", "warp") == "A"
  tab.click(cell("Harbor bath", "name"))
}

test "no figure is cut off in any table, however long it is" {
  set_time_limit(120s)
  tab = open_tab("/")
  tab.resize(each(390, 1280), 800)
  enter_longest_figures(tab)
  for report in ["Yarn order", "Shared warps", "Looms and allowances", "Loom card"] {
    tab.click(report)
    expect not tab.overflows_horizontally(css(".reports td.numeric"))
    expect not tab.overflows_horizontally(css("html"))
  }

  expect not tab.overflows_horizontally(css(".styles td.numeric"))
}

// The pixels between the margins of Letter and of A4, in landscape.
const letter = 980
const a4 = 1047

fn print_on(tab: BrowserTab, paper: Int) {
  tab.resize(paper, 740)
  tab.set_printing(true)
}

fn is_on_paper(tab: BrowserTab, target: Str, paper: Int) -> Bool {
  tab.bounding_boxes(target).all(box => box.x >= 0.0 and box.x + box.width <= F64(paper))
}

test "All columns prints every heading, and each style's Warp and Result" {
  tab = open_all_columns()
  (headings, results) = (tab.texts(css(".styles th")), column(tab, "verdict"))
  paper = each(letter, a4)
  print_on(tab, paper)
  expect headings.size == 24 and headings.all(it => tab.texts(css(".styles th")).has(it))
  expect column(tab, "verdict") == results and results[5] == "Refused: nearest 661 gsm"
  expect column(tab, "warp") == ["A", "A", "A", "B", "B", ""]
  expect is_on_paper(tab, css(".styles :is(th, .field-warp, .field-verdict)"), paper)
}

test "both printed tables have every style, though the screen draws only those in view" {
  var sheet = sample_sheet()
  for _ in 0..100 { _ = sheet.add_style() }
  tab = open_tab("/")
  tab.store(:unsent, "worksheet", json.encode(sheet))
  tab.click("All columns")
  print_on(tab, a4)
  names: List<Text> = sheet.styles.map(style => style.name)
  expect column(tab, "name") == names + names
}

// Every heading and cell that shows, in no particular order.
fn table_texts(tab: BrowserTab) -> Set<Text> { Set.of(tab.texts(css("th, td"))) }

test "whatever a table shows reaches the paper whole, with the longest names and figures" {
  set_time_limit(120s)
  tab = open_tab("/")
  name = each("W".repeat(119), "Harbor Collection bath, ".repeat(5)[..119])
  tab.click("Looms and allowances")
  tab.click(css(".looms td", text: "Air-jet 260"))
  tab.paste(css(".looms [role=grid]"), "{name}3")
  enter_longest_figures(tab)
  paste(tab, "Harbor bath", "name", "{name}1\n{name}2")
  expect column(tab, "name")[1] == "{name}2" and column(tab, "loom")[1] == "{name}3"
  for (columns, report) in [
    ("All columns", "Loom card"),
    ("Construction", "Yarn order"),
    ("Borders", "Shared warps"),
    ("Losses", "Looms and allowances"),
  ] {
    tab.click(columns)
    tab.click(report)
    on_screen = table_texts(tab)
    print_on(tab, letter)
    expect table_texts(tab) == on_screen
    expect is_on_paper(tab, css("th, td"), letter)
    expect not tab.overflows_horizontally(css("html, .data-table, th, td"))

    // Nothing is shrunk to fit, and no text is squeezed into a thread.
    expect tab.bounding_boxes(css(".styles .cell:not(:empty)")).all(box => box.height >= 10.0)
    expect tab.bounding_boxes(css("td:has(.field-name, .field-loom), .fit-summary"))
      .all(box => box.width >= 60.0)
    tab.set_printing(false)
  }
}

test "nothing that's clicked or typed at random breaks the page" {
  set_time_limit(120s)
  open_tab("/").run_random_steps(120)
}
