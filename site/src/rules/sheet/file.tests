import ../helpers { with_one_style }
import ../order { yarn_order }
import ../run { runs_of }

test "a saved sheet reads back, unless it's been made to break a rule" {
  var (sheet, id) = with_one_style()
  sheet.set_locked(id, :measure(:picks), true)
  _ = sheet.duplicate_style(id)
  saved = json.encode(sheet)
  expect json.try_decode<Sheet>(saved) == sheet
  for (good, bad) in [
    (`"loom":1`, `"loom":7`),
    (`"id":3`, `"id":2`),
    (`:"picks"`, `:"loop_height"`),
  ] {
    expect saved.contains(good) and json.try_decode<Sheet>(saved.replace(good, bad)) is none
  }
}

test "whatever is entered and locked is still there once it's saved and read" (
  changes: List<Change>,
  locks: List<Cell>,
  loom: Loom,
  mill: Allowances,
  stock: List<(Yarn, Kilograms)>,
) {
  var (sheet, id) = with_one_style()
  sheet.change_loom(Loom { ..loom, id: 1 })
  sheet.set_allowances(mill)
  for (yarn, kilograms) in stock { sheet.set_stock(yarn, kilograms) }
  for change in changes {
    sheet.change_style(id, [change]) catch _ { continue }
  }

  for cell in locks { sheet.set_locked(id, cell, true) }
  expect json.try_decode<Sheet>(json.encode(sheet)) == sheet
}

test "a file isn't read if its stock is out of range, or has a yarn twice" {
  var (sheet, _) = with_one_style()
  sheet.set_stock(Yarn { count: 33 }, 123.4)
  sheet.set_stock(Yarn { count: 44 }, 1_000_000)
  saved = json.encode(sheet)
  expect read_file(saved) == sheet
  for bad in ["-5", "12.34", "1000000.1"] { expect read_file(saved.replace("123.4", bad)) is none }
  expect read_file(saved.replace(`"count":44`, `"count":33`)) is none
}

test "whatever number is put in a file, it's either refused or can be worked on" {
  var (saved, _) = with_one_style()
  saved.set_stock(Yarn { count: 16 }, 100.5)
  lines = write_file(saved).lines()
  at = each(0..lines.size)
  (label, some(value)) = lines[at].cut(':') else return
  number = each(Int.min_value(), -1, 0, 1, 30, 10_000_000, Int.max_value() - 1, Int.max_value())
  changed = "{label}: {number}{if value.ends_with(",") { "," } else { "" }}"
  var sheet = read_file("{lines[..at].join("")}{changed}{lines[at + 1..].join("")}") else return
  _ = sheet.duplicate_style(sheet.add_style())
  sheet.add_loom()
  runs = runs_of(sheet.plans())
  expect sheet.styles.size == 3 and yarn_order(runs).is_empty() == runs.is_empty()
  expect read_file(json.encode(sheet)) == sheet
}
