import ../rules/cell { entry_in }
import ../rules/towel { Dobby, Towel }

fn retyped(cell: Cell, typed: Str) -> Text? {
  change = try read(cell, typed, :gsm, [])
  if change is :enter(entry) { write(entry, []) } else { "open" }
}

test "a size is in centimeters, unless it says inches" {
  width = Cell.measure(:width)
  expect retyped(width, " 70.50 cm") == "70.5"
  expect retyped(width, "27 in") == "68.6" and retyped(width, "30\"") == "76.2"
  expect retyped(width, " ") == "open"
  for typed in ["70,5", "70.55", "9.9", "300.1", "-70", "70 mm", "7.0.0", "cm", "1e2", "七十"] {
    expect retyped(width, typed) is none
  }

  expect retyped(width, "36312488334073.920 in") is none
  expect retyped(:measure(:border), "cm") is none and retyped(:measure(:border), ".5") == "0.5"
}

test "a thread count is a whole number, and is never rounded to one" {
  expect retyped(:measure(:picks), "18.0") == "18"
  expect retyped(:measure(:picks), "18.5") is none
}

test "yarns, weights and pieces are read as a mill writes them" {
  expect retyped(:measure(:pile), "16s") == "16/1" and retyped(:measure(:weft), "20 / 2") == "20/2"
  expect retyped(:measure(:pile), "2/20") is none
  expect retyped(:weight, "450") == "450 gsm" and retyped(:weight, "1,200G") == "1,200 g"
  expect retyped(:weight, "10.5 lbs") == "10.50 lb/doz"
  expect retyped(:weight, "0") is none and retyped(:weight, "2 kg") is none
  expect retyped(:quantity, "1,20,000") == "120,000"
}

test "a border's cell takes a value or \"same\", and is never left open" {
  (weft, picks) = (Cell.dobby(:border_weft), Cell.dobby(:border_picks))
  for typed in ["same", " Same ", "", "\u{a0}"] {
    expect retyped(weft, typed) == "same" and retyped(picks, typed) == "same"
  }

  expect retyped(weft, "10s") == "10/1" and retyped(weft, "?") is none
  expect retyped(picks, "5") == "5" and retyped(picks, "120 per cm") == "120"
  for typed in ["4", "121", "45.5", "?", "50 cm", "20/2"] { expect retyped(picks, typed) is none }
}

test "stock is from 0 to 1,000,000 kg, and is never rounded to one decimal" {
  expect ["", " ", "0", ".5", " 4108.4 ", "2000.0", "1,20,000", "1,000,000"].filter_map(read_stock)
      .map(write_stock)
    == ["0", "0", "0", "0.5", "4108.4", "2000", "120000", "1000000"]
  for typed in ["-5", "12.34", "0.01", "1000000.1", "lots", "12,5", "1e3", ".", "9".repeat(30)] {
    expect read_stock(typed) is none
  }
}

// Every way that commas may group digits in up to ten characters.
const groupings: List<Str> = [
  "#,###", "##,###", "###,###", "#,##,###", "##,##,###", "###,##,###", "#,###,###", "##,###,###",
]

test "a comma only groups digits, in every cell that takes a number and in stock" {
  set_time_limit(120s)
  cells: List<(Cell, Str)> = [
    (:quantity, ""), (:weight, " gsm"), (:weight, ".5 g"), (:measure(:width), ""),
    (:measure(:width), " in"), (:measure(:picks), ""), (:measure(:pile), "/1"),
    (:dobby(:border_picks), ""),
  ]

  var texts: List<Text> = [""]
  for _ in 0..10 {
    texts = texts.flat_map(text => ["{text}0", "{text}1", "{text},"])
    for text in texts {
      digits = text.replace(",", "")
      shape = text.replace("0", "#").replace("1", "#")
      is_grouped = digits == text or (groupings.has(shape) and not text.starts_with("0"))
      expect (text, read_steps(text, 0)) == (text, if is_grouped { digits.to_int() } else { none })
      if text.size > 7 { continue }
      expect read_stock(text) == if is_grouped { read_stock(digits) } else { none }
      for (cell, unit) in cells {
        expect retyped(cell, "{text}{unit}")
          == if is_grouped { retyped(cell, "{digits}{unit}") } else { none }
      }
    }
  }
}

test "a field of stock reads back as the same value" (kilograms: Kilograms, typed: Text) {
  expect read_stock(write_stock(kilograms)) == kilograms
  _ = read_stock(typed)
}

test "what a cell shows reads back as the same value" (
  towel: Towel,
  measure: Measure,
  dobby: Dobby,
  weight: Weight,
) {
  for entry in [
    entry_in(towel, :measure(measure)),
    entry_in(towel, :dobby(dobby)),
    Entry.weight(weight),
  ] {
    expect read(entry.cell(), write(entry, []), :gsm, []) == :enter(entry)
  }
}

test "no text makes the reader panic" (cell: Cell, typed: Text) { _ = retyped(cell, typed) }
