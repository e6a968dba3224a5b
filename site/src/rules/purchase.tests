import ./stock { Kilograms }
import ./towel { Role }

const single = Yarn { count: 10 }
const double = Yarn { count: 20, plies: 2 }

// The tenths from stock, the tenths to buy and the bags, for each line.
fn figures_of(lines: [Line], stock: Stock) -> List<(Int, Int, Int)> {
  take_off_stock(lines, stock).map(it => (it.from_stock, it.to_buy().tenths(), it.to_buy().bags()))
}

fn holding(yarn: Yarn, kilograms: Kilograms) -> Stock {
  var stock = Stock()
  stock.set(yarn, kilograms)
  stock
}

test "a yarn's lines share its stock from the top, and a yarn as thick has none of it" {
  lines = [
    Line { role: :pile, yarn: double, grams: 100_001 },
    Line { role: :ground, yarn: single, grams: 10_000 },
    Line { role: :weft, yarn: double, grams: 60_000 },
    Line { role: :border_weft, yarn: double, grams: 1 },
  ]

  expect figures_of(lines, holding(double, 150))
    == [(1001, 0, 0), (0, 100, 1), (499, 101, 1), (0, 1, 1)]
  expect figures_of([], holding(double, 150)).is_empty()
}

test "bags are counted from the grams that are left, and not from the figure that's shown" {
  for (grams, bags) in [(55_359, 1), (55_360, 2)] {
    expect figures_of([Line { role: :pile, yarn: single, grams }], holding(single, 10))
      == [(100, 454, bags)]
  }
}

type Few = Int where 0 <= it <= 2
type Grams = Int where 0 <= it <= 100_000

test "it's the same as handing out the stock 100 g at a time" (
  wanted: List<(Role, Few, Grams)>,
  held: [u8; 3],
) {
  yarns = [single, double, Yarn { count: 20 }]
  lines = wanted.map(((role, which, grams)) => Line { role, yarn: yarns[which], grams })
  var stock = Stock(), shelf = held.map(it => Int(it) * 11)
  for i, yarn in yarns { stock.set(yarn, Kilograms.units(shelf[i])) }

  var expected = List<(Int, Int, Int)>()
  for (_, which, grams) in wanted {
    var short: Int = grams, handed = 0
    while short > 0 and shelf[which] > 0 {
      shelf[which] -= 1
      short -= 100
      handed += 1
    }

    expected.push((handed, (short + 99) / 100, (short + 45_358) / 45_359))
  }

  expect figures_of(lines, stock) == expected
}
