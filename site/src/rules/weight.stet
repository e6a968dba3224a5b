// A finished weight, in any of the three ways that buyers ask for one.
import json { Json }
import ./allowances { Allowances }
import ./towel { Towel }
import ./weave { is_rounded_down, masses }

must not panic

pub table Unit | label: Str | places: Int | meaning: Str {
  gsm          | "gsm"      | 0           | "A square meter"
  grams        | "g"        | 1           | "A towel"
  pounds       | "lb/doz"   | 2           | "A dozen"
}

pub Unit is Json

// A weight counts in steps of its unit's last decimal place, so 13.25 lb/doz is 1325.
pub type Steps = Int where 1 <= it <= 999_999
pub data Weight { steps: Steps, unit: Unit }
pub Weight is Json

// The solver tells weights apart more finely than they're shown, in this many parts to a step.
pub const parts = 1000

const milligrams_per_pound = 453_592

// The finished towel's weight, in parts of a step. Gsm is over the whole hemmed towel.
pub fn fine_weight(towel: Towel, unit: Unit, mill: Allowances) -> Int {
  claim 0 <= result <= 100_000_000_000_000

  // A step is a gram in a million square millimeters, 100 mg, or a hundredth of a pound in 12
  // towels.
  spec finished = masses(towel, mill).finished
  claim match unit {
    :gsm => is_rounded_down(result, finished * 1_000_000, towel.width.units * towel.length.units)
    :grams => result == finished * 10
    :pounds => is_rounded_down(result, finished * 1_200_000, 453_592)
  }

  milligrams = masses(towel, mill).finished
  match unit {
    :gsm => milligrams * 1000 * parts / (towel.width.units * towel.length.units)
    :grams => milligrams * parts / 100
    :pounds => milligrams * 12 * 100 * parts / milligrams_per_pound
  }
}

// The weight as it's shown, to the nearest step.
pub fn shown_weight(towel: Towel, unit: Unit, mill: Allowances) -> Int {
  claim -500 < result * 1000 - fine_weight(towel, unit, mill) <= 500

  (fine_weight(towel, unit, mill) + parts / 2) / parts
}
