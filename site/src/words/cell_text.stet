// Reads what's typed in a cell, and writes it back.
import unicode
import ../rules/cell { Cell, Entry, Number, Quantity, YarnCell }
import ../rules/loom { Loom, Name }
import ../rules/loom_names { loom_named }
import ../rules/stock { Kilograms, most_kilograms }
import ../rules/style { Change }
import ../rules/towel { BorderDensity, Count, Dobby, Measure, Plies, Yarn }
import ../rules/weight { Steps, Unit, Weight }
import ./figures

// What an open cell shows while it has no answer.
pub const unknown = "?"

// What a border's cell shows while it follows the terry.
const same = "same"

pub fn label(cell: Cell) -> Str {
  match cell {
    :name => "Style"
    :weight => "Weight"
    :quantity => "Pieces"
    :loom => "Loom"
    :measure(measure) => measure.label
    :dobby(dobby) => dobby.label
  }
}

pub fn write(entry: Entry, looms: [Loom]) -> Text {
  match entry {
    :name(name) => name
    :weight(weight) => figures.weight_text(weight)
    :quantity(quantity) => quantity.with_commas()
    :loom(id) => looms.first_where(loom => loom.id == id)?.name else ""
    :yarn(_, yarn) => figures.yarn_text(yarn)
    :number(number) => figures.number(:measure(number.measure), number.steps)
    :border_weft(yarn) => yarn.map(figures.yarn_text) else same
    :border_picks(picks) => picks.map(it => "{it}") else same
  }
}

// A blank leaves the cell open, or in a border's cell means "same". A weight that's typed without a
// unit is in `unit`.
pub fn read(cell: Cell, typed: Str, unit: Unit, looms: [Loom]) -> Change? {
  if cell.as_open() is not none and (typed.is_blank() or typed.trim() == unknown) {
    return Change.open(cell)
  }

  Change.enter(try read_entry(cell, typed, unit, looms))
}

fn read_entry(cell: Cell, typed: Str, unit: Unit, looms: [Loom]) -> Entry? {
  text = unicode.trim(typed)
  match cell {
    :name => Entry.name(try Name.of(typed.trim()))
    :weight => Entry.weight(try read_weight(text, unit))
    :quantity => Entry.quantity(try Quantity.of(try read_steps(text, 0)))
    :loom => Entry.loom((try loom_named(looms, typed)).id)
    :measure(measure) => match yarn_cell(measure) {
      some(it) => Entry.yarn(it, try read_yarn(text))
      none => Entry.number(try read_number(measure, text))
    }
    :dobby(:border_weft) if means_same(text) => Entry.border_weft(none)
    :dobby(:border_weft) => Entry.border_weft(try read_yarn(text))
    :dobby(:border_picks) if means_same(text) => Entry.border_picks(none)
    :dobby(:border_picks) => Entry.border_picks(try read_border_picks(text))
  }
}

fn means_same(text: Str) -> Bool { text.is_empty() or text.equals_no_case_ascii(same) }

fn yarn_cell(measure: Measure) -> YarnCell? {
  YarnCell.all.first_where(it => it.measure == measure)
}

// Splits "27.5 In" into "27.5" and "in".
fn split_unit(text: Str) -> (Str, Text) {
  end = text.bytes.skip(0, numerals)
  (text[..end], text[end..].trim().lower_ascii())
}

const numerals = ascii_set("0123456789.,")

// Reads a number in steps of its last place. It's never rounded: 18.5 picks is none, and not 19.
fn read_steps(text: Str, places: Int) -> Int? {
  (before, after) = text.cut('.')
  fraction = (after else "").pad_end(places, '0')
  if not fraction.bytes[places..].all(digit => digit == '0') { return none }
  if before.has(',') and not is_grouped(before) { return none }
  if text.is_empty() or text == "." { return none }
  "{before.replace(",", "")}{fraction.first_bytes(places)}".parse_digits(10)
}

// A comma only groups digits, as in 120,000 or 1,20,000. So 70,5 isn't taken for 705, nor 0,500 for
// 500.
fn is_grouped(digits: Str) -> Bool {
  sizes = digits.split(',').list().map(group => group.size)
  not digits.starts_with("0")
    and sizes[0] is 1..=3
    and sizes[1..].all(size => size is 2 | 3)
    and sizes.last() == 3
}

fn read_number(measure: Measure, text: Str) -> Number? {
  (digits, unit) = split_unit(text)
  steps = if measure.unit == "cm" and unit is "in" | "inch" | "inches" | "\"" {
    // A thousandth of an inch is 0.0254 mm.
    thousandths = try u32.of(try read_steps(digits, 3))
    figures.rounded(Int(thousandths) * 254, 4)
  } else if unit.is_empty() or unit == measure.unit {
    try read_steps(digits, measure.places)
  } else {
    return none
  }

  if measure.low <= steps <= measure.high { Number { measure, steps } } else { none }
}

fn read_border_picks(text: Str) -> BorderDensity? {
  (digits, unit) = split_unit(text)
  if not unit.is_empty() and unit != Dobby.border_picks.unit { return none }
  BorderDensity.of(try read_steps(digits, 0))
}

// A blank field of stock is 0.
pub fn read_stock(typed: Str) -> Kilograms? {
  text = unicode.trim(typed)
  tenths = if text.is_empty() { 0 } else { try read_steps(text, 1) }
  if tenths <= most_kilograms * 10 { Kilograms.units(tenths) } else { none }
}

pub fn write_stock(kilograms: Kilograms) -> Text {
  figures.tenths(kilograms.units).replace(",", "")
}

// A single yarn may also be written "16" or "16s".
fn read_yarn(text: Str) -> Yarn? {
  (count, plies) = text.cut('/')
  Yarn {
    count: try Count.of(try (count.strip_suffix("s") else count).trim().to_int()),
    plies: try Plies.of(try (plies else "1").trim().to_int()),
  }
}

fn read_weight(text: Str, usual: Unit) -> Weight? {
  (digits, written) = split_unit(text)
  unit: Unit = match written {
    "" => usual
    "gsm" | "g/m2" | "g/m²" => :gsm
    "g" | "gm" | "grams" => :grams
    "lb" | "lbs" | "lb/doz" | "lbs/doz" | "lb/dz" | "lbs/dz" => :pounds
    else => return none
  }

  Weight { steps: try Steps.of(try read_steps(digits, unit.places)), unit }
}
