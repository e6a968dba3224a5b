// Telling looms apart by name, which is how a style's loom is chosen.
import unicode
import ./loom { Loom }

// Names that differ only in case or in spare spaces have the same key.
pub fn name_key(name: Str) -> Text { unicode.name_key(unicode.words(name).join(" ")) }

expect name_key("\u{a0}LOOM \u{a0}4 ") == name_key("Loom 4")
expect name_key("Loom4") != name_key("Loom 4")

// An older worksheet may have both "LOOM 4" and "Loom 4", and then only its own spelling names
// each.
pub fn loom_named(looms: [Loom], typed: Str) -> Loom? {
  spec alike = looms.filter(loom => name_key(loom.name) == name_key(typed))
  claim if result is some(loom) { looms.has(loom) and (loom.name == typed or alike == [loom]) }
  claim if looms.any(loom => loom.name == typed) { result is some(loom) and loom.name == typed }
  claim if alike.size == 1 { result is not none }

  if looms.first_where(loom => loom.name == typed) is some(loom) { return loom }
  [only] = looms.filter(loom => name_key(loom.name) == name_key(typed)) else return none
  only
}

test "where two names are alike, each is only found by its own spelling" {
  looms = [Loom { id: 1, name: "LOOM 4", reed: 220 }, Loom { id: 2, name: "Loom 4", reed: 340 }]
  expect ["LOOM 4", "Loom 4", "loom 4"].map(typed => loom_named(looms, typed)?.id)
    == [some(1), some(2), none]
}
