import test_tabs { open_tab }

with test_tabs

test "Help opens and closes" {
  tab = open_tab("/")
  tab.click("Help")
  expect tab.is_visible("How a towel is weighed") and tab.is_visible("Dobby borders")
  expect tab.is_visible("Yarn in stock")
  tab.click("Close")
  expect not tab.is_visible("How a towel is weighed")
}
