// Setting the yarn that's in stock.
part of sheet

pub fn Sheet.set_stock(edit self, yarn: Yarn, kilograms: Kilograms) {
  claim every it: Yarn {
    @stock.of(it) == if it == yarn { kilograms } else { (old @stock).of(it) }
  }

  claim identical(self, Sheet { ..old self, stock: @stock })

  @stock.set(yarn, kilograms)
}

pub fn Sheet.clear_stock(edit self) {
  claim every yarn: Yarn { @stock.of(yarn) == 0 }
  claim identical(self, Sheet { ..old self, stock: @stock })

  @stock = Stock()
}

// Every card, and every figure in By style, is worked out from the plans.
pub proof fn stock_changes_no_plan(sheet: Sheet, stock: Stock) {
  claim Sheet { ..sheet, stock }.plans() == sheet.plans()
}
