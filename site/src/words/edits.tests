test "a loom takes the fields that were typed, and keeps the rest" (newest: Loom, typed: Loom) {
  expect enter_in_loom(newest, typed, []) == newest
  expect enter_in_loom(newest, typed, ["reed", "lane"])
    == Loom { ..newest, reed: typed.reed, lane: typed.lane }
  entered = enter_in_loom(newest, typed, fields.values(typed).map(field => field.name))
    else panic("the typed limits don't cross")
  expect entered == Loom { ..typed, name: entered.name }
  expect entered.name.words().list() == typed.name.words().list()
}
