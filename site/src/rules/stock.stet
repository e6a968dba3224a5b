// The yarn that's left in the mill's store from earlier runs.
import json { Json }
import ./towel { Yarn }

pub const most_kilograms = 1_000_000

pub type Kilograms = Decimal(1) where 0 <= it <= most_kilograms

pub type Stock { held: Map<Yarn, Kilograms> = Map() }
  // A yarn with none has no entry, so that clearing one leaves the worksheet as it was before.
  claim every _, kilograms in @held { kilograms > 0 }

pub Stock is Json

pub fn Stock.new() -> Stock {
  claim every yarn: Yarn { result.of(yarn) == 0 }

  Stock {}
}

pub fn Stock.of(self, yarn: Yarn) -> Kilograms { @held.get(yarn) else 0 }

pub fn Stock.is_empty(self) -> Bool {
  claim result == every yarn: Yarn { @of(yarn) == 0 }

  @held.is_empty()
}

pub fn Stock.set(edit self, yarn: Yarn, kilograms: Kilograms) {
  claim every it: Yarn {
    @of(it) == if it == yarn { kilograms } else { (old self).of(it) }
  }

  if kilograms > 0 { @held[yarn] = kilograms } else { _ = @held.swap_remove(yarn) }
}

// The yarns that are ordered or held, as the store's ledger lists them.
pub fn Stock.ledger(self, ordered: [Yarn]) -> List<Yarn> {
  claim every yarn: Yarn { result.has(yarn) == (ordered.has(yarn) or @of(yarn) > 0) }
  claim every i in 1..result.size {
    (result[i - 1].count, result[i - 1].plies) < (result[i].count, result[i].plies)
  }

  var yarns = @held.keys()
  for yarn in ordered {
    invariant every i, it in yarns {
      every j in 0..i { yarns[j] != it }
    }

    if not yarns.has(yarn) { yarns.push(yarn) }
  }

  yarns.sorted_by(yarn => (yarn.count, yarn.plies))
}

test "the ledger has each yarn once, by count and then plies" {
  var stock = Stock()
  for (count, plies) in [(100, 1), (20, 2), (20, 1)] { stock.set(Yarn { count, plies }, 1) }
  ordered = [(20, 2), (10, 1), (8, 3), (10, 1)].map(((count, plies)) => Yarn { count, plies })
  expect stock.ledger(ordered).map(yarn => "{yarn.count}/{yarn.plies}")
    == ["8/3", "10/1", "20/1", "20/2", "100/1"]
}
