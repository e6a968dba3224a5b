// Keeping the worksheet in a file, and opening one.
import browser
import widgets/toasts
import ../rules/sheet { read_file, write_file }
import ../worksheet
import ./replacing { may_replace_with, replace_with }

pub fn save_file() {
  Files.download(File([write_file(worksheet.sheet)], "towel-worksheet.json"))
}

pub action open_file(file: File) {
  queue if running

  text = await Files.read_text(file)
  if read_file(text else "") is some(sheet) {
    if await may_replace_with(sheet) { replace_with(sheet, "Opened {Files.name(file)}.") }
  } else {
    toasts.show("{Files.name(file)} isn't a worksheet that this page can read.", kind: :error)
  }
}
