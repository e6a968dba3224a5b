import ../helpers { with_one_style }

test "stock that's been cleared leaves no trace, and the order of typing doesn't matter" {
  (empty, _) = with_one_style()
  (single, double) = (Yarn { count: 10 }, Yarn { count: 20, plies: 2 })
  var first = copy empty, second = copy empty
  for yarn in [single, double] { first.set_stock(yarn, 5) }
  for yarn in [double, single] { second.set_stock(yarn, 5) }
  expect first == second
  first.set_stock(single, 0)
  expect first.stock.of(single) == 0 and first.stock.of(double) == 5
  first.set_stock(double, 0)
  expect first == empty
}
