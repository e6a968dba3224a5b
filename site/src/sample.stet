// The worksheet that a first visit opens with: one buyer's range, and a few styles beside it.
import ./rules/cell { Cell }
import ./rules/loom { Loom }
import ./rules/sheet { Sheet }
import ./words/cell_text

const cells: List<Cell> = [
  :name, :measure(:width), :measure(:length), :weight, :quantity, :measure(:pile), :measure(:ends),
  :measure(:picks), :measure(:loop_height), :measure(:border), :loom,
]

// Each row is what a planner would type in those cells.
const rows = [
  "Harbor bath     | 70  | 140 | 500 gsm     | 12000 | 16/1 | 12 | 18 |      | 5 | Air-jet 260",
  "Harbor hand     | 50  | 90  | 500 gsm     | 18000 | 16/1 | 12 | 18 |      | 4 | Air-jet 260",
  "Harbor face     | 33  | 33  | 54 g        | 30000 | 16/1 | 12 | 18 |      | 0 | Rapier 220",
  "Hotel bath      | 27in| 54in| 15 lb/doz   | 9600  | 20/2 | 11 |    | 4.5  | 4 | Rapier 340",
  "Hotel pool      | 90  | 180 |             | 4800  | 20/2 | 11 | 16 | 4    | 0 | Rapier 340",
  "Spa sheet       | 100 | 150 | 700 gsm     | 3000  | 16/1 | 13 | 18 |      | 6 | Air-jet 260",
]

pub fn sample_sheet() -> Sheet {
  build() catch _ { panic("the sample is valid") }
}

fn build() -> Sheet {
  var sheet = Sheet(Loom { id: 1, name: "Air-jet 260", reed: 260 })
  sheet.add_loom()
  sheet.add_loom()
  sheet.change_loom(Loom { id: 2, name: "Rapier 220", reed: 220, highest_loop: 6, most_picks: 20 })
  sheet.change_loom(Loom { id: 3, name: "Rapier 340", reed: 340, highest_loop: 9, most_picks: 24 })
  for row in rows { add_row(edit sheet, row) }

  sheet
}

fn add_row(edit sheet: Sheet, row: Str) {
  id = sheet.add_style()
  for i, typed in row.split('|').list() {
    change =
      cell_text.read(cells[i], typed.trim(), :gsm, sheet.looms) else panic("the sample is valid")
    sheet.change_style(id, [change])
  }

  // The buyer has fixed the size.
  sheet.set_locked(id, :measure(:width), true)
  sheet.set_locked(id, :measure(:length), true)
}
