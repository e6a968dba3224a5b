import ../rules/purchase { take_off_stock }
import ../rules/stock { Kilograms, Stock }
import ../rules/towel { Yarn }

fn line_of(grams: Int) -> Line { Line { role: :pile, yarn: Yarn { count: 16 }, grams } }

fn rows_for(lines: [Line], held: Kilograms = 0) -> List<OrderRow> {
  var stock = Stock()
  stock.set(Yarn { count: 16 }, held)
  take_off_stock(lines, stock).map(purchase => order_row(purchase, []))
}

fn tenths_in(text: Str) -> Int {
  text.replace(",", "").replace(".", "").to_int() else panic("that's a number")
}

test "a line is never written as less than is needed, and the total adds up" (a: u32, b: u32) {
  lines = [line_of(a), line_of(b)]
  written = rows_for(lines).map(row => tenths_in(row.to_buy))
  for i, line in lines { expect 0 <= written[i] * 100 - line.grams < 100 }
  expect tenths_in(total_kilograms(lines)) == written.sum()
}

test "as they're written, From stock and Order add up to Needed" (a: u32, b: u32, held: Kilograms) {
  lines = [line_of(a), line_of(b)]
  rows = rows_for(lines, held: held)
  expect rows.map(row => row.needed) == rows_for(lines).map(row => row.to_buy)
  for row in rows {
    expect tenths_in(row.from_stock) + tenths_in(row.to_buy) == tenths_in(row.needed)
  }

  expect rows.sum(row => tenths_in(row.from_stock))
    == min(held.units, rows.sum(row => tenths_in(row.needed)))
}

test "a large order's figures are plain numbers in the CSV" {
  rows = csv.rows(order_csv(rows_for([line_of(45_359_001)])), ',')
  expect rows[1] == ["Ne 16/1", "Pile warp", "45359.1", "1001", ""]
}
