import ./helpers { test_loom, with_one_style }

test "styles are at stake only if there are any, and something would change" {
  (styled, _) = with_one_style()
  empty = Sheet(test_loom)
  expect at_stake(styled, styled) is none and at_stake(empty, styled) is none
  expect at_stake(styled, empty)
    == AtStake { styles: 1, stock: false, looms: false, allowances: false }
}

test "the same looms with other ids aren't at stake" {
  var first = Sheet(test_loom)
  var (second, id) = with_one_style()
  second.remove_style(id)
  first.add_loom()
  second.add_loom()
  expect first.looms != second.looms and at_stake(first, second) is none
}
