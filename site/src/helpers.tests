// Steps that the page's tests share.
import test_tabs { BrowserTab, css, in_row, open_tab }

// One cell of the styles grid.
pub fn cell(style: Str, field: Str) -> Text { in_row(style, css(".field-{field}")) }

pub fn shown(tab: BrowserTab, style: Str, field: Str) -> Text {
  tab.texts(cell(style, field)).join("|")
}

pub fn column(tab: BrowserTab, field: Str) -> List<Text> { tab.texts(css(".field-{field}")) }

pub fn enter(tab: BrowserTab, style: Str, field: Str, text: Str) {
  tab.double_click(cell(style, field))
  tab.type(css(".styles td input"), text)
  tab.press("enter")
}

// Types a key at a time, wherever the focus is.
pub fn press_keys(tab: BrowserTab, text: Str) {
  for key in text.chars {
    tab.press(if key == ' ' { "space" } else { "{key}" })
  }
}

// Clicks a cell once, and types over it.
pub fn type_over(tab: BrowserTab, style: Str, field: Str, text: Str, last_key: Str = "enter") {
  tab.click(cell(style, field))
  press_keys(tab, text)
  tab.press(last_key)
}

pub fn clear(tab: BrowserTab, style: Str, field: Str) {
  tab.click(cell(style, field))
  tab.press("delete")
}

pub fn paste(tab: BrowserTab, style: Str, field: Str, text: Str) {
  tab.click(cell(style, field))
  tab.paste(css(".styles [role=grid]"), text)
}

// The sample, with every column showing.
pub fn open_all_columns() -> BrowserTab {
  tab = open_tab("/")
  tab.click("All columns")
  tab
}

// The sample, with its looms showing.
pub fn open_mill() -> BrowserTab {
  tab = open_tab("/")
  tab.click("Looms and allowances")
  tab
}

pub fn give_border(tab: BrowserTab, style: Str, weft: Str, picks: Str) {
  enter(tab, style, "border_weft", weft)
  enter(tab, style, "border_picks", picks)
}

pub fn shown_in(tab: BrowserTab, style: Str, fields: [Str]) -> List<Text> {
  fields.map(field => shown(tab, style, field))
}

// The text of each row of the table that's inside `selector`.
pub fn rows_of(tab: BrowserTab, selector: Str) -> List<Text> {
  tab.texts(css("{selector} tbody tr:has(td.numeric)"))
}

pub fn stock_field(yarn: Str) -> Text { "{yarn} in stock, in kg" }

pub fn type_stock(tab: BrowserTab, yarn: Str, text: Str) {
  tab.type(stock_field(yarn), text)
  tab.press("enter")
}

// Each yarn under In stock, with what its field holds.
pub fn stock_of(tab: BrowserTab) -> List<Text> {
  tab.texts(css(".stock .yarn")).map(yarn => "{yarn}: {tab.value(stock_field(yarn))}")
}

pub fn order_total(tab: BrowserTab) -> Text { tab.texts(css(".order h3")).join("|") }

pub const sample_order = "Order 23,867.0 kg, in 528 bags"

// One cell of the table of looms. Rows and columns count from 0.
pub fn loom_cell(row: Int, place: Int) -> Text { css(`.looms td[id$="-` + "{row}-{place}" + `"]`) }

pub fn set_loom(tab: BrowserTab, row: Int, place: Int, text: Str) {
  tab.double_click(loom_cell(row, place))
  tab.type(css(".looms td input"), text)
  tab.press("enter")
}

pub fn allow_for(tab: BrowserTab, label: Str, text: Str) {
  tab.type(label, text)
  tab.press("enter")
}

pub fn choose_new(tab: BrowserTab, choice: Str) {
  tab.click("New")
  tab.click(choice)
}

// Gives Open a file, and leaves any question unanswered.
pub fn choose_file(tab: BrowserTab, body: [u8], name: Str = "mill.json") {
  tab.add_file(name, "application/json", body)
  tab.type(css("input[type=file]"), name)
}

pub fn replace_with_file(tab: BrowserTab, body: [u8]) {
  choose_file(tab, body)
  tab.click("Replace")
}

// Presses Save, and returns the file.
pub fn press_save(tab: BrowserTab) -> List<u8> {
  tab.click("Save")
  (tab.downloads().last() else panic("it was just downloaded")).body
}

// Changes what's saved, as another tab does in the instant before this one hears of it.
pub fn save_unheard(tab: BrowserTab, before: Str, after: Str) {
  text = tab.stored(:unsent, "worksheet") else panic("something has been saved")
  expect text.contains(before)
  tab.store(:unsent, "worksheet", text.replace(before, after), is_heard: false)
}
