import test_tabs { css, open_tab }

with test_tabs

test "every report fits a phone" {
  tab = open_tab("/")
  tab.resize(390, 800)
  for report in ["Yarn order", "Shared warps", "Looms and allowances", "Loom card"] {
    tab.click(report)
    expect not tab.overflows_horizontally(css("html"))
  }
}

test "a laptop shows the construction, or the losses, with no scrolling sideways" {
  tab = open_tab("/")
  tab.resize(1280, 800)
  for columns in ["Borders and losses", "Construction"] {
    tab.click(columns)
    expect not tab.overflows_horizontally(css(".styles .sheet"))
  }
}

test "nothing that's clicked or typed at random breaks the page" {
  set_time_limit(120s)
  open_tab("/").run_random_steps(120)
}
