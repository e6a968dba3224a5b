// Steps that the page's tests share.
import test_tabs { BrowserTab, css, in_row }

// One cell of the styles grid.
pub fn cell(style: Str, field: Str) -> Text { in_row(style, css(".field-{field}")) }

pub fn shown(tab: BrowserTab, style: Str, field: Str) -> Text {
  tab.texts(cell(style, field)).join("|")
}

pub fn column(tab: BrowserTab, field: Str) -> List<Text> { tab.texts(css(".field-{field}")) }

pub fn enter(tab: BrowserTab, style: Str, field: Str, text: Str) {
  tab.double_click(cell(style, field))
  tab.type(css(".styles td :is(input, select)"), text)
  tab.press("enter")
}

pub fn clear(tab: BrowserTab, style: Str, field: Str) {
  tab.click(cell(style, field))
  tab.press("delete")
}

pub fn paste(tab: BrowserTab, style: Str, field: Str, text: Str) {
  tab.click(cell(style, field))
  tab.paste(css(".styles [role=grid]"), text)
}

// The text of each row of the table that's inside `selector`.
pub fn rows_of(tab: BrowserTab, selector: Str) -> List<Text> {
  tab.texts(css("{selector} tbody tr:has(td.numeric)"))
}
