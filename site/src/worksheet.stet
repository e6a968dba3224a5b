// The page's state: the sheet, which is kept in the browser, and what's worked out from it.
import storage
import ./rules/sheet { Sheet }
import ./sample { sample_sheet }

live saved = storage.slot("worksheet", sample_sheet())

pub live sheet = @saved.value
pub live plans = @sheet.plans()

// Every change to the sheet comes through here.
pub fn save(changed: Sheet) { @saved.set(changed) }
