// The page's state: the sheet, which is kept in the browser, and what's worked out from it.
import storage
import extra/undo { History }
import ./rules/run { runs_of }
import ./rules/sheet { Sheet }
import ./rules/warps { shared_warps }
import ./sample { sample_sheet }

var history = History<Sheet>.new(max_steps: 200)

// Only this area outlasts a crash. Undo would erase what another tab has done, so it doesn't reach
// back past that.
live saved =
  storage.slot("worksheet", sample_sheet(), area: :unsent, on.outside_change: @history.clear())

// Earlier versions of the page kept the sheet here, and it stands in until the first change. It
// isn't copied over at the start, since that could replace what's being restored after a crash.
live earlier = storage.slot("worksheet", sample_sheet())
live has_saved = @saved.found is not none or @saved.is_unreadable

pub live sheet = if @has_saved { @saved.value } else { @earlier.value }
pub live plans = @sheet.plans()
pub live runs = runs_of(@plans)
pub live warps = shared_warps(@runs)
pub live can_undo = @history.can_undo()
pub live can_redo = @history.can_redo()
pub live was_unreadable = if @has_saved { @saved.is_unreadable } else { @earlier.is_unreadable }

// A copy of the newest sheet, to change and then pass to `save`.
pub fn draft() -> Sheet {
  @saved.read_again()
  @sheet
}

// Every change to the sheet comes through here, as one step for Undo.
pub fn save(changed: Sheet) {
  if changed == @sheet { return }
  @history.record(@sheet)
  @saved.set(changed)
}

pub fn undo() {
  var restored = draft()
  if @history.undo(edit restored) { @saved.set(restored) }
}

pub fn redo() {
  var restored = draft()
  if @history.redo(edit restored) { @saved.set(restored) }
}
