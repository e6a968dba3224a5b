// What's left to buy, once the stock has been taken off the order.
import ./order { Line }
import ./stock { Stock }
import ./towel { Yarn }

// Stock is taken in tenths of a kilogram, so that the figures add up as they're shown.
pub type Purchase { pub readonly needed: Line, pub readonly from_stock: Int }
  claim 0 <= @from_stock <= @needed.tenths()

// The part of the line that the spinner is asked for.
pub fn Purchase.to_buy(self) -> Line {
  claim result.role == @needed.role and result.yarn == @needed.yarn
  claim result.tenths() >= 0 and @from_stock + result.tenths() == @needed.tenths()
  claim if @from_stock == 0 { result == @needed }

  // The mill is never left short, and buys nothing that the stock covers.
  claim result.grams + @from_stock * 100 >= @needed.grams
  claim result.grams == 0 or result.grams + @from_stock * 100 == @needed.grams

  Line { ..@needed, grams: max(0, @needed.grams - @from_stock * 100) }
}

spec fn taken(purchases: [Purchase], yarn: Yarn) -> Int {
  purchases.sum(it => if it.needed.yarn == yarn { it.from_stock } else { 0 })
}

// A yarn may be on a line for each of its uses. They share its stock, from the top down.
pub fn take_off_stock(lines: [Line], stock: Stock) -> List<Purchase> {
  claim result.size == lines.size and every i, it in result { it.needed == lines[i] }

  // No kilogram of stock is counted twice, or for another yarn.
  claim every yarn: Yarn { taken(result, yarn) <= stock.of(yarn).units }

  // A line buys nothing unless it and those above it have used up its yarn's stock.
  claim every i, it in result {
    it.from_stock == it.needed.tenths()
      or taken(result[..i + 1], it.needed.yarn) == stock.of(it.needed.yarn).units
  }

  // A yarn with no stock is ordered just as it's needed.
  claim every it in result {
    if stock.of(it.needed.yarn) == 0 { it.from_stock == 0 }
  }

  var purchases = List<Purchase>()
  for needed in lines {
    used = purchases.sum(it => if it.needed.yarn == needed.yarn { it.from_stock } else { 0 })
    left = stock.of(needed.yarn).units - used
    purchases.push(Purchase { needed, from_stock: min(left, needed.tenths()) })
  }

  purchases
}
