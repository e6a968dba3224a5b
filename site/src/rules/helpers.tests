// What the tests of the rules and the words start from.
import ./loom { Loom }
import ./sheet { Sheet }

// It has the usual limits, and takes three bath towels across.
pub const test_loom = Loom { id: 1, name: "Test", reed: 260 }

// A bath towel on that loom, and its id.
pub fn with_one_style() -> (Sheet, Int) {
  var sheet = Sheet(test_loom)
  id = sheet.add_style()
  (sheet, id)
}
