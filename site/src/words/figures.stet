// Numbers as the page writes them.
import ../rules/towel { Percent, TowelCell, Yarn }
import ../rules/weight { Unit, Weight }

// Writes a count of tenths, hundredths or the like, with all of its decimal places.
pub fn fixed(steps: Int, places: Int) -> Text {
  require steps >= 0

  if places == 0 { return steps.with_commas() }
  scale = 10.pow(places)
  "{(steps / scale).with_commas()}.{(steps % scale).zero_pad(places)}"
}

// Drops that many of a number's last digits, and rounds to the nearest.
pub fn rounded(number: Int, digits: Int) -> Int { (number + 10.pow(digits) / 2) / 10.pow(digits) }

// Tenths are left off when there are none, since most sizes and losses are whole.
pub fn tenths(steps: Int) -> Text {
  if steps % 10 == 0 { fixed(steps / 10, 0) } else { fixed(steps, 1) }
}

pub fn number(cell: TowelCell, steps: Int) -> Text {
  if cell.places() == 1 { tenths(steps) } else { fixed(steps, cell.places()) }
}

pub fn number_with_unit(cell: TowelCell, steps: Int) -> Text {
  "{number(cell, steps)}{if cell.unit() == "%" { "" } else { " " }}{cell.unit()}"
}

pub fn yarn_text(yarn: Yarn) -> Text { "{yarn.count}/{yarn.plies}" }

pub fn weight_text(weight: Weight) -> Text { weight_in(weight.unit, weight.steps) }

pub fn weight_in(unit: Unit, steps: Int) -> Text {
  "{if unit == :grams { tenths(steps) } else { fixed(steps, unit.places) }} {unit.label}"
}

expect [fixed(5, 2), fixed(123_456, 1), tenths(700), tenths(686)]
  == ["0.05", "12,345.6", "70", "68.6"]

expect [rounded(1249, 2), rounded(1250, 2)] == [12, 13]

pub fn centimeters(micrometers: Int) -> Text { fixed(rounded(micrometers, 3), 1) }
pub fn grams(milligrams: Int) -> Text { fixed(rounded(milligrams, 2), 1) }
pub fn percent(share: Percent) -> Text { "{tenths(share.units)}%" }

// Yarn to buy is rounded up, to the next tenth of a kilogram.
pub fn kilograms(grams_needed: Int) -> Text { fixed(grams_needed.ceil_div(100), 1) }

// Counts A to Z, and then AA and on, as a spreadsheet's columns do.
pub fn letter(index: Int) -> Text {
  last = "ABCDEFGHIJKLMNOPQRSTUVWXYZ"[index % 26..index % 26 + 1]
  if index < 26 { last } else { "{letter(index / 26 - 1)}{last}" }
}

expect [0, 25, 26, 53].map(letter) == ["A", "Z", "AA", "BB"]

// Two warps never have the same letter.
expect Set.of(List.filled_by(800, index => letter(index))).size == 800
