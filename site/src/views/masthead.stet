// The page's title, and the buttons that act on the whole worksheet.
import browser
import icons { Icon }
import json
import uploads
import widgets/dialog
import widgets/menus
import widgets/toasts
import ../rules/loom { Loom }
import ../rules/sheet { Sheet, read_file }
import ../sample { sample_sheet }
import ../worksheet
import ./help { Help }

pub view Masthead() {
  var shows_help = false

  <header class="masthead">
    <hgroup>
      <h1>"Towel Construction Worksheet"</h1>
      <p>"From the buyer's size and weight to loom settings and yarn."</p>
    </hgroup>
    <div class="actions">
      <button class="ghost" disabled={not worksheet.can_undo} on.click={worksheet.undo()}>
        <Icon name={icons.undo_2}/><span>"Undo"</span>
      </button>
      <button class="ghost" disabled={not worksheet.can_redo} on.click={worksheet.redo()}>
        <Icon name={icons.redo_2}/><span>"Redo"</span>
      </button>
      <menus.Menu class="ghost">
        view label() { <Icon name={icons.file_plus}/><span>"New"</span> }
        <menus.MenuItem on.click={clear_styles()}>"No styles, with these looms"</menus.MenuItem>
        <menus.MenuItem on.click={open_sample()}>"The sample worksheet"</menus.MenuItem>
      </menus.Menu>
      <uploads.FileButton
        class="ghost"
        accept=".json"
        multiple={false}
        on.files={for file in value { open_file(file) }}
      >
        <Icon name={icons.folder_open}/><span>"Open"</span>
      </uploads.FileButton>
      <button class="ghost" on.click={save_file()}>
        <Icon name={icons.download}/><span>"Save"</span>
      </button>
      <button class="ghost" on.click={Window.print()}>
        <Icon name={icons.printer}/><span>"Print"</span>
      </button>
      <button class="ghost" on.click={@shows_help = true}>
        <Icon name={icons.book_open}/><span>"Help"</span>
      </button>
    </div>
  </header>
  if @shows_help { <Help on.close={@shows_help = false}/> }
}

// Asks first if any of the planner's work would be lost, since Undo doesn't outlast a reload.
fn may_replace_with(sheet: Sheet) -> Bool {
  warnings = at_stake(worksheet.draft(), sheet)
  if warnings.is_empty() { return true }
  await dialog.confirm(
    "Replace this worksheet?",
    detail: "{warnings.join(" ")} Undo can bring it back, but not after a reload.",
    accept: "Replace",
    is_destructive: true,
  )
}

fn at_stake(current: Sheet, next: Sheet) -> List<Text> {
  if next == current { return [] }
  var held = List<Text>(), changed = List<Text>(), sentences = List<Text>()
  if not current.styles.is_empty() { held.push(current.styles.size.with_noun("style", "styles")) }
  if not current.stock.is_empty() { held.push("yarn in stock") }
  if looms_as_shown(next) != looms_as_shown(current) { changed.push("looms") }
  if next.mill != current.mill { changed.push("allowances") }
  if not held.is_empty() { sentences.push("It has {held.join(" and ")}.") }
  if not changed.is_empty() {
    sentences.push("The {changed.join(" and the ")} would change.")
  }

  sentences
}

// The same looms may have other ids in a file.
fn looms_as_shown(sheet: Sheet) -> List<Loom> { sheet.looms.map(loom => Loom { ..loom, id: 0 }) }

fn replace_with(sheet: Sheet, news: Str) {
  if sheet == worksheet.draft() { return toasts.show(news) }
  worksheet.save(sheet)
  toasts.show("{news} Undo brings back what was here.")
}

// A new worksheet keeps only the looms and the allowances.
pub fn emptied() -> Sheet {
  var sheet = worksheet.draft()
  for id in sheet.styles.map(style => style.id) { sheet.remove_style(id) }
  sheet.clear_stock()
  sheet
}

action clear_styles() {
  skip if running

  if not await may_replace_with(emptied()) { return }

  // Another tab may have changed the looms while the question was up.
  cleared = if worksheet.draft().stock.is_empty() { "styles" } else { "styles and the stock" }
  replace_with(emptied(), "The {cleared} are cleared.")
}

action open_sample() {
  skip if running

  sheet = sample_sheet()
  if await may_replace_with(sheet) { replace_with(sheet, "This is the sample.") }
}

fn save_file() {
  Files.download(File([json.pretty(json.encode(worksheet.sheet))], "towel-worksheet.json"))
}

action open_file(file: File) {
  queue if running

  text = await Files.read_text(file)
  if read_file(text else "") is some(sheet) {
    if await may_replace_with(sheet) { replace_with(sheet, "Opened {Files.name(file)}.") }
  } else {
    toasts.show("{Files.name(file)} isn't a worksheet that this page can read.", kind: :error)
  }
}
