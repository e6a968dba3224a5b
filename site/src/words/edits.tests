import ../rules/helpers { with_one_style }
import ./style_row { row_for }

test "a loom that the mill doesn't have is named as it was typed" {
  var (sheet, _) = with_one_style()
  row = StyleRow { ..row_for(sheet.plans()[0], []), loom: "Nope" }
  expect enter_row(edit sheet, row, ["loom"]) fails Refusal.no_loom_called("Nope")
}

test "any text that a row takes in another cell can be read" {
  (sheet, _) = with_one_style()
  shown = fields.values(row_for(sheet.plans()[0], []))
  for field in shown {
    cell = cell_for(field.name) else continue
    for typed in [
      "", "?", "same", "0", "4", "5", "15", "30", "40", "41", "120", "300", "301", "4.5", "4.55",
      "12 cm", "12 in", "12 mm", "12 per cm", "12%", "12 g", "20/2", "1,000", "\u{a0}", "Nope",
    ] {
      var texts = Map.of(shown, it => (it.name, it.text))
      texts[field.name] = typed
      row = fields.read<StyleRow>(texts)
      expect cell == :loom or row is none or cell_text.read(cell, typed, :gsm, []) is not none
      if typed == field.text { expect row is not none }
    }
  }
}

test "a loom takes the fields that were typed, and keeps the rest" (newest: Loom, typed: Loom) {
  expect enter_in_loom(newest, typed, []) == newest
  expect enter_in_loom(newest, typed, ["reed", "lane"])
    == Loom { ..newest, reed: typed.reed, lane: typed.lane }
  entered = enter_in_loom(newest, typed, fields.values(typed).map(field => field.name))
    else panic("the typed limits don't cross")
  expect entered == Loom { ..typed, name: entered.name }
  expect entered.name.words().list() == typed.name.words().list()
}
