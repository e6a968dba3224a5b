// What the tests of the rules and the words start from.
import ./allowances { Allowances }
import ./loom { Loom }
import ./sheet { Sheet }
import ./solver { Job, Open }
import ./towel { Towel }
import ./weight { Steps, Weight }

// It has the usual limits, and takes three bath towels across.
pub const test_loom = Loom { id: 1, name: "Test", reed: 260 }

// A bath towel on that loom, and its id.
pub fn with_one_style() -> (Sheet, Int) {
  var sheet = Sheet(test_loom)
  id = sheet.add_style()
  (sheet, id)
}

// A towel on that loom, with a target in gsm.
pub fn asking(towel: Towel, gsm: Steps, open: Open = :measure(:loop_height)) -> Job {
  Job {
    towel,
    target: Weight { steps: gsm, unit: :gsm },
    open,
    loom: test_loom,
    mill: Allowances {},
  }
}
