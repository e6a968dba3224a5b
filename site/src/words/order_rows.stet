// The yarn order as rows, for the page and for a spreadsheet.
import csv
import fields
import ../rules/order { Line }
import ../rules/purchase { Purchase }
import ../rules/run { Run }
import ./figures

// The three weights are in kilograms, and the bags hold what's left to buy.
pub data OrderRow {
  yarn: Text,
  role: Text,
  styles: Text,
  needed: Text,
  from_stock: Text,
  to_buy: Text,
  bags: Text,
}

pub OrderRow is fields.Fields

pub fn order_row(purchase: Purchase, runs: [Run]) -> OrderRow {
  line = purchase.to_buy()
  OrderRow {
    yarn: figures.yarn_text(line.yarn),
    role: line.role.label,
    styles: runs.filter(run => line.is_for(run)).map(run => run.name).join(", "),
    needed: figures.fixed(purchase.needed.tenths(), 1),
    from_stock: figures.fixed(purchase.from_stock, 1),
    to_buy: figures.fixed(line.tenths(), 1),
    bags: line.bags().with_commas(),
  }
}

// Each line is rounded up first, so that the total is the sum of the lines as they're shown.
pub fn total_kilograms(lines: [Line]) -> Text { figures.fixed(lines.sum(line => line.tenths()), 1) }

pub data RunRow {
  id: Int,
  name: Text,
  woven: Text,
  pile: Text,
  ground: Text,
  weft: Text,
  border: Text,
}

pub RunRow is fields.Fields

pub fn run_row(run: Run) -> RunRow {
  RunRow {
    id: run.id,
    name: run.name,
    woven: run.woven().with_commas(),
    pile: figures.kilograms(run.grams(:pile)),
    ground: figures.kilograms(run.grams(:ground)),
    weft: figures.kilograms(run.grams(:weft)),
    border: if run.yarn(:border_weft) is none {
      "–"
    } else {
      figures.kilograms(run.grams(:border_weft))
    },
  }
}

pub fn order_csv(rows: [OrderRow]) -> Text {
  var out = csv.Writer.for_people(',')
  out.write_row(["Yarn", "Use", "Kilograms", "Bags of 100 lb", "Styles"])
  for row in rows {
    // A spreadsheet would take a bare 20/2 for a date.
    (kilograms, bags) = (row.to_buy.replace(",", ""), row.bags.replace(",", ""))
    out.write_row(["Ne {row.yarn}", row.role, kilograms, bags, row.styles])
  }

  // Excel needs this mark to read the names as UTF-8.
  "\u{feff}{out.take_text()}"
}
