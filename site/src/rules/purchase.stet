// What's left to buy, once the stock has been taken off the order.
import ./order { Line }
import ./stock { Kilograms, Stock }
import ./towel { Yarn }

part proofs/purchase

// Stock is taken in tenths of a kilogram, so that the figures add up as they're shown.
pub type Purchase { pub readonly needed: Line, pub readonly from_stock: Int }
  claim 0 <= @from_stock <= @needed.tenths()

// The part of the line that the spinner is asked for.
pub fn Purchase.to_buy(self) -> Line {
  claim result.role == @needed.role and result.yarn == @needed.yarn
  claim result.tenths() >= 0 and @from_stock + result.tenths() == @needed.tenths()
  claim if @from_stock == 0 { result == @needed }

  // The mill is never left short, and buys nothing that the stock covers.
  claim result.grams + @from_stock * 100 >= @needed.grams
  claim result.grams == 0 or result.grams + @from_stock * 100 == @needed.grams

  grams = if @from_stock == @needed.tenths() { 0 } else { @needed.grams - @from_stock * 100 }
  Line { ..@needed, grams }
}

spec fn taken(purchases: [Purchase], yarn: Yarn) -> Int {
  purchases.sum(it => if it.needed.yarn == yarn { it.from_stock } else { 0 })
}

spec fn wanted(purchases: [Purchase], yarn: Yarn) -> Int {
  purchases.sum(it => if it.needed.yarn == yarn { it.needed.tenths() } else { 0 })
}

// A yarn may be on a line for each of its uses. They share its stock, from the top down.
pub fn take_off_stock(lines: [Line], stock: Stock) -> List<Purchase> {
  claim result.size == lines.size and every i, it in result { it.needed == lines[i] }

  // No stock is counted twice or for another yarn, and none that's needed is left on the shelf.
  claim every yarn: Yarn {
    taken(result, yarn) == min(stock.of(yarn).units, wanted(result, yarn))
  }

  // A line buys nothing unless it and those above it have used up its yarn's stock.
  claim every i, it in result {
    it.from_stock == it.needed.tenths()
      or taken(result[..i + 1], it.needed.yarn) == stock.of(it.needed.yarn).units
  }

  // A yarn with no stock is ordered just as it's needed.
  claim every it in result {
    if stock.of(it.needed.yarn) == 0 { it.from_stock == 0 }
  }

  var purchases = List<Purchase>(), shelf = copy stock
  for needed in lines {
    invariant every yarn: Yarn {
      taken(purchases, yarn) + shelf.of(yarn).units == stock.of(yarn).units
    }

    left = shelf.of(needed.yarn).units
    from_stock = min(left, needed.tenths())
    shelf.set(needed.yarn, Kilograms.units(left - from_stock))
    purchases.push(Purchase { needed, from_stock })
  }

  purchases
}

// Over all of a yarn's lines, what's bought and what's in the store are enough together, and the
// order as it's shown is just what the store lacks.
pub proof fn order_makes_up_the_stock(lines: [Line], stock: Stock, yarn: Yarn) {
  spec purchases = take_off_stock(lines, stock)
  spec own = purchases.filter(it => it.needed.yarn == yarn)
  spec held = stock.of(yarn).units
  claim own.sum(it => it.to_buy().grams) + held * 100 >= own.sum(it => it.needed.grams)
  claim own.sum(it => it.to_buy().tenths()) == max(0, own.sum(it => it.needed.tenths()) - held)

  prove own.sum(it => it.from_stock) == taken(purchases, yarn)
  prove own.sum(it => it.needed.tenths()) == wanted(purchases, yarn)
  lines_add_up(own)
}
