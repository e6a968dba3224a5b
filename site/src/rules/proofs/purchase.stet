// What holds for each line holds for any sum of them.
part of purchase

proof fn lines_add_up(purchases: [Purchase]) {
  spec from_stock = purchases.sum(it => it.from_stock)
  claim purchases.sum(it => it.to_buy().grams) + from_stock * 100
    >= purchases.sum(it => it.needed.grams)
  claim purchases.sum(it => it.to_buy().tenths()) + from_stock
    == purchases.sum(it => it.needed.tenths())

  if purchases.size > 0 { lines_add_up(purchases[..purchases.size - 1]) }
}
