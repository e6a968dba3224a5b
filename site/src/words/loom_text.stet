// The text of a style's Loom cell, and what its editor starts with.
//
// The grid begins an edit with the key that was typed, or else with the cell's own text, and
// doesn't say which. These two functions let the editor tell.

// A name of one character has a space in front, so that it isn't taken for a key.
pub fn in_cell(name: Str) -> Text {
  if name.char_count() == 1 { " {name}" } else { name }
}

// Nothing has been typed yet if the edit began with the cell's own text.
pub fn typed_so_far(first_text: Str, cell_text: Str) -> Text {
  if first_text == cell_text { "" } else { first_text }
}

test "a key is told from the cell's own text, even if it's the loom's whole name" {
  cell_text = in_cell(each("1", "é", "12", "Air-jet 260"))
  expect typed_so_far(cell_text, cell_text) == ""
  for key in ["1", "é", "A"] { expect typed_so_far(key, cell_text) == key }
}
