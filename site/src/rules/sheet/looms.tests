import ../helpers { test_loom, with_one_style }

test "a loom can't be removed from under a style, and nor can the last" {
  var (sheet, id) = with_one_style()
  sheet.add_loom()
  sheet.remove_loom(1)
  expect sheet.looms.size == 2
  expect sheet.change_style(id, [:enter(:loom(99))]) fails Refusal.no_such_loom
  sheet.remove_style(id)
  sheet.remove_loom(1)
  sheet.remove_loom(sheet.looms[0].id)
  expect sheet.looms.map(loom => loom.name) == ["Loom 2"]
}

test "no two looms have the same name" {
  var sheet = Sheet(Loom { ..test_loom, name: "Loom 2" })
  sheet.add_loom()
  expect sheet.looms.map(loom => loom.name) == ["Loom 2", "Loom 3"]
  expect sheet.change_loom(Loom { ..sheet.looms[1], name: "Loom 2" }) fails NameTaken { .. }
}

test "an older worksheet with two names that are alike still opens, and can be mended" {
  var saved = Sheet(test_loom)
  saved.add_loom()
  var sheet = read_file(json.encode(saved).replace("Test", "LOOM 2")) else panic("it has to open")
  sheet.change_loom(Loom { ..sheet.looms[0], reed: 200 })
  sheet.change_loom(Loom { ..sheet.looms[1], name: "Shed 2" })
  expect sheet.looms.map(loom => "{loom.name}, {loom.reed}") == ["LOOM 2, 200.0", "Shed 2, 260.0"]
}
