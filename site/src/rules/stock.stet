// The yarn that's left in the mill's store from earlier runs.
import json { Json }
import ./towel { Yarn }

pub type Kilograms = Decimal(1) where 0 <= it <= 1_000_000

pub type Stock { held: Map<Yarn, Kilograms> = Map() }
  // A yarn with none has no entry, so that clearing one leaves the worksheet as it was before.
  claim every _, kilograms in @held { kilograms > 0 }

pub Stock is Json

pub fn Stock.new() -> Stock {
  claim every yarn: Yarn { result.of(yarn) == 0 }

  Stock {}
}

pub fn Stock.of(self, yarn: Yarn) -> Kilograms { @held.get(yarn) else 0 }

pub fn Stock.set(edit self, yarn: Yarn, kilograms: Kilograms) {
  claim every it: Yarn { @of(it) == if it == yarn { kilograms } else { (old self).of(it) } }

  if kilograms > 0 { @held[yarn] = kilograms } else { _ = @held.swap_remove(yarn) }
}
