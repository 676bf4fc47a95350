import test_tabs { css, open_tab, wait }

with test_tabs

test "a first visit shows the sample day, which has one table to fix" {
  tab = open_tab("/")
  expect tab.texts(css("h1")) == ["Saturday at the Meeple Loft"]
  expect tab.count(css(".session-card")) == 10
  expect tab.texts(css(".unfilled .title")) == ["Last Train to Vesper"]
  wait(2s)
  tab.click(css(".problem button"))
  expect tab.is_visible("Every table fills")
}
