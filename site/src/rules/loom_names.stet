// Telling looms apart by name, which is how a style's loom is chosen.
import unicode
import ./loom { Loom }

// A name as it's kept, with no spare spaces. A no-break space stays as it was typed.
pub fn tidy_name(typed: Str) -> Text { typed.words().list().join(" ") }

// A name as it's compared. Names that differ only in case or in spare spaces have the same key, and
// here a no-break space counts too, since it looks like any other.
pub fn name_key(name: Str) -> Text { unicode.name_key(unicode.words(name).join(" ")) }

expect tidy_name(" Shed  1 ") == "Shed 1" and tidy_name("Shed\u{a0}1") == "Shed\u{a0}1"
expect name_key("\u{a0}LOOM \u{a0}4 ") == name_key("Loom 4")
expect name_key("Loom4") != name_key("Loom 4")

test "tidying a name never changes which names it's like" (pieces: List<u8>) {
  kinds = ["a", "B", " ", "\t", "\u{a0}", "\u{feff}"]
  typed = pieces.map(piece => kinds[piece % 6]).join("")
  expect name_key(tidy_name(typed)) == name_key(typed)
}

// An older worksheet may have both "LOOM 4" and "Loom 4", and then only its own spelling names
// each.
pub fn loom_named(looms: [Loom], typed: Str) -> Loom? {
  spec alike = looms.filter(loom => name_key(loom.name) == name_key(typed))
  claim if result is some(loom) { looms.has(loom) and (loom.name == typed or alike == [loom]) }
  claim if looms.any(loom => loom.name == typed) { result is some(loom) and loom.name == typed }
  claim if alike.size == 1 { result is not none }

  if looms.first_where(loom => loom.name == typed) is some(loom) { return loom }
  [only] = looms.filter(loom => name_key(loom.name) == name_key(typed)) else return none
  only
}

test "where two names are alike, each is only found by its own spelling" {
  looms = [Loom { id: 1, name: "LOOM 4", reed: 220 }, Loom { id: 2, name: "Loom 4", reed: 340 }]
  expect ["LOOM 4", "Loom 4", "loom 4"].map(typed => loom_named(looms, typed)?.id)
    == [some(1), some(2), none]
}
