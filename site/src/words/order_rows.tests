import ../rules/towel { Yarn }

fn line_of(grams: Int) -> Line { Line { role: :pile, yarn: Yarn { count: 16 }, grams } }

fn tenths_in(text: Str) -> Int {
  text.replace(",", "").replace(".", "").to_int() else panic("that's a number")
}

test "a line is never written as less than is needed, and the total adds up" (a: u32, b: u32) {
  lines = [line_of(a), line_of(b)]
  written = lines.map(line => tenths_in(order_row(line, []).kilograms))
  for i, line in lines { expect 0 <= written[i] * 100 - line.grams < 100 }
  expect tenths_in(total_kilograms(lines)) == written.sum()
}

test "a large order's figures are plain numbers in the CSV" {
  rows = csv.rows(order_csv([order_row(line_of(45_359_001), [])]), ',')
  expect rows[1] == ["Ne 16/1", "Pile warp", "45359.1", "1001", ""]
}
