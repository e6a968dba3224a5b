// Replacing the whole worksheet, as New and Open do.
import widgets/dialog
import widgets/toasts
import ../rules/at_stake { at_stake }
import ../rules/sheet { Sheet }
import ../sample { sample_sheet }
import ../words/warning { warning }
import ../worksheet

// Asks first if any of the planner's work would be lost, since Undo doesn't outlast a reload.
pub fn may_replace_with(sheet: Sheet) -> Bool {
  lost = at_stake(worksheet.draft(), sheet) else return true
  await dialog.confirm(
    "Replace this worksheet?",
    detail: warning(lost),
    accept: "Replace",
    is_destructive: true,
  )
}

pub fn replace_with(sheet: Sheet, news: Str) {
  if sheet == worksheet.draft() { return toasts.show(news) }
  worksheet.save(sheet)
  toasts.show("{news} Undo brings back what was here.")
}

// A new worksheet keeps only the looms and the allowances.
pub fn emptied() -> Sheet {
  var sheet = worksheet.draft()
  for id in sheet.styles.map(style => style.id) { sheet.remove_style(id) }
  sheet.clear_stock()
  sheet
}

pub action clear_styles() {
  skip if running

  if not await may_replace_with(emptied()) { return }

  // Another tab may have changed the looms while the question was up.
  cleared = if worksheet.draft().stock.is_empty() { "styles" } else { "styles and the stock" }
  replace_with(emptied(), "The {cleared} are cleared.")
}

pub action open_sample() {
  skip if running

  sheet = sample_sheet()
  if await may_replace_with(sheet) { replace_with(sheet, "This is the sample.") }
}
