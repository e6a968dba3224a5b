import ./cell { Entry, Number }
import ./helpers { test_loom, with_one_style }
import ./order { yarn_order }
import ./run { runs_of }
import ./weight { Weight }

test "the cell that was open keeps its answer when another is opened" {
  var (sheet, id) = with_one_style()
  sheet.change_style(id, [:open(:measure(:picks))])
  expect sheet.styles[0].towel.loop_height == 4.76
  expect sheet.plans()[0].made()?.picks == 18
}

test "a value that's entered in the open cell wins over its answer" {
  var (sheet, id) = with_one_style()
  loop_height = Entry.number(Number { measure: :loop_height, steps: 500 })
  sheet.change_style(id, [:enter(loop_height), :open(:weight)])
  expect sheet.plans()[0].result_weight()?.steps == 513
}

const thirty_picks = Change.enter(:number(Number { measure: :picks, steps: 30 }))

test "while the open weight shows ?, another cell opens only along with a weight" {
  var (sheet, id) = with_one_style()
  sheet.change_style(id, [:open(:weight), thirty_picks])
  sheet.change_style(id, [:open(:weight)])
  picks = Change.open(:measure(:picks))
  expect sheet.change_style(id, [picks]) fails Refusal.needs_weight
  expect sheet.change_style(id, [picks, thirty_picks]) fails Refusal.needs_weight
  weight = Change.enter(:weight(Weight { steps: 534, unit: :gsm }))
  sheet.change_style(id, each([weight, picks], [picks, weight]))
  expect sheet.plans()[0].style.target.steps == 534 and sheet.styles[0].open == :measure(:picks)
}

test "any other open cell that shows ? goes back to its old value" {
  var (sheet, id) = with_one_style()
  sheet.change_style(id, [thirty_picks])
  expect sheet.plans()[0].shown(:measure(:loop_height)) is none
  sheet.change_style(id, [:open(:measure(:picks))])
  expect sheet.styles[0].towel.loop_height == 5
}

test "a loss goes back to what it was before it was opened, however often it's cleared" {
  var (sheet, id) = with_one_style()
  loss = Change.open(:measure(:washing_loss))
  for (steps, is_made) in [(540, true), (600, false)] {
    sheet.change_style(id, [:enter(:number(Number { measure: :loop_height, steps: 500 })), loss])
    sheet.change_style(id, [:enter(:weight(Weight { steps, unit: :gsm }))])
    expect (sheet.plans()[0].made() is not none) == is_made
    sheet.change_style(id, [loss])
  }

  sheet.change_style(id, [:open(each(Cell.weight, Cell.measure(:picks)))])
  expect sheet.styles[0].towel.washing_loss == 7
}

test "a loom can't be removed from under a style, and nor can the last" {
  var (sheet, id) = with_one_style()
  sheet.add_loom()
  sheet.remove_loom(1)
  expect sheet.looms.size == 2
  expect sheet.change_style(id, [:enter(:loom(99))]) fails Refusal.no_such_loom
  sheet.remove_style(id)
  sheet.remove_loom(1)
  sheet.remove_loom(sheet.looms[0].id)
  expect sheet.looms.map(loom => loom.name) == ["Loom 2"]
}

test "a saved sheet reads back, unless it's been made to break a rule" {
  var (sheet, id) = with_one_style()
  sheet.set_locked(id, :measure(:picks), true)
  _ = sheet.duplicate_style(id)
  saved = json.encode(sheet)
  expect json.try_decode<Sheet>(saved) == sheet
  for (good, bad) in [
    (`"loom":1`, `"loom":7`),
    (`"id":3`, `"id":2`),
    (`:"picks"`, `:"loop_height"`),
  ] {
    expect saved.contains(good) and json.try_decode<Sheet>(saved.replace(good, bad)) is none
  }
}

test "stock that's been cleared leaves no trace, and the order of typing doesn't matter" {
  (empty, _) = with_one_style()
  (single, double) = (Yarn { count: 10 }, Yarn { count: 20, plies: 2 })
  var first = copy empty, second = copy empty
  for yarn in [single, double] { first.set_stock(yarn, 5) }
  for yarn in [double, single] { second.set_stock(yarn, 5) }
  expect first == second
  first.set_stock(single, 0)
  expect first.stock.of(single) == 0 and first.stock.of(double) == 5
  first.set_stock(double, 0)
  expect first == empty
}

test "a file isn't read if its stock is out of range, or has a yarn twice" {
  var (sheet, _) = with_one_style()
  sheet.set_stock(Yarn { count: 33 }, 123.4)
  sheet.set_stock(Yarn { count: 44 }, 1_000_000)
  saved = json.encode(sheet)
  expect read_file(saved) == sheet
  for bad in ["-5", "12.34", "1000000.1"] { expect read_file(saved.replace("123.4", bad)) is none }
  expect read_file(saved.replace(`"count":44`, `"count":33`)) is none
}

test "no two looms have the same name" {
  var sheet = Sheet(Loom { ..test_loom, name: "Loom 2" })
  sheet.add_loom()
  expect sheet.looms.map(loom => loom.name) == ["Loom 2", "Loom 3"]
  expect sheet.change_loom(Loom { ..sheet.looms[1], name: "Loom 2" }) fails NameTaken { .. }
}

test "an older worksheet with two names that are alike still opens, and can be mended" {
  var saved = Sheet(test_loom)
  saved.add_loom()
  var sheet = read_file(json.encode(saved).replace("Test", "LOOM 2")) else panic("it has to open")
  sheet.change_loom(Loom { ..sheet.looms[0], reed: 200 })
  sheet.change_loom(Loom { ..sheet.looms[1], name: "Shed 2" })
  expect sheet.looms.map(loom => "{loom.name}, {loom.reed}") == ["LOOM 2, 200.0", "Shed 2, 260.0"]
}

test "whatever is entered and locked is still there once it's saved and read" (
  changes: List<Change>,
  locks: List<Cell>,
  loom: Loom,
  mill: Allowances,
  stock: List<(Yarn, Kilograms)>,
) {
  var (sheet, id) = with_one_style()
  sheet.change_loom(Loom { ..loom, id: 1 })
  sheet.set_allowances(mill)
  for (yarn, kilograms) in stock { sheet.set_stock(yarn, kilograms) }
  for change in changes {
    sheet.change_style(id, [change]) catch _ { continue }
  }

  for cell in locks { sheet.set_locked(id, cell, true) }
  expect json.try_decode<Sheet>(json.encode(sheet)) == sheet
}

test "whatever number is put in a file, it's either refused or can be worked on" {
  var (saved, _) = with_one_style()
  saved.set_stock(Yarn { count: 16 }, 100.5)
  lines = json.pretty(json.encode(saved)).lines()
  at = each(0..lines.size)
  (label, some(value)) = lines[at].cut(':') else return
  number = each(Int.min_value(), -1, 0, 1, 30, 10_000_000, Int.max_value() - 1, Int.max_value())
  changed = "{label}: {number}{if value.ends_with(",") { "," } else { "" }}"
  var sheet = read_file("{lines[..at].join("")}{changed}{lines[at + 1..].join("")}") else return
  _ = sheet.duplicate_style(sheet.add_style())
  sheet.add_loom()
  runs = runs_of(sheet.plans())
  expect sheet.styles.size == 3 and yarn_order(runs).is_empty() == runs.is_empty()
  expect read_file(json.encode(sheet)) == sheet
}
