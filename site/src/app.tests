import test_tabs { css, open_tab, role, wait }

with test_tabs

test "a first visit shows the sample day, which has one table to fix" {
  tab = open_tab("/")
  expect tab.texts(css("h1")) == ["Saturday at the Meeple Loft"]
  expect tab.count(css(".session-card")) == 11
  expect tab.texts(css(".unfilled .title")) == ["Vesper Express"]
  wait(2s)
  tab.click(css(".problem button"))
  expect tab.is_visible("Every table fills")
}

test "every tab fits a phone" {
  tab = open_tab("/")
  tab.resize(390, 800)
  for name in ["People", "Games", "Handouts", "Tables"] {
    tab.click(role(:tab, name))
    expect not tab.overflows_horizontally(css("html"))
  }
}

test "no run of clicks and typing makes the page panic" {
  set_time_limit(3m)
  tab = open_tab("/")
  tab.run_random_steps(200)
}
