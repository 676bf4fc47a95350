import test_tabs { css, open_tab, role, wait }
import ./pages { has_total, reasons }

with test_tabs

test "a first visit shows the sample day, which has one table to fix" {
  tab = open_tab("/")
  expect tab.texts(css("h1")) == ["Saturday at the Meeple Loft"]
  expect tab.count(css(".session-card")) == 11
  expect tab.texts(css(".unfilled .title")) == ["Vesper Express"]
  wait(2s)
  tab.click(css(".problem button"))
  expect tab.is_visible("Every table fills")
}

// README.md gives this as its example.
test "the sample's offered move fills every table, and shows what that does to a balance" {
  tab = open_tab("/")
  expect has_total(tab, 2070) and tab.texts(css(".problem strong")) == ["Vesper Express at 12:15"]
  expect reasons(tab)
    == ["Needs 3 experienced players, and has only 1. Wen is playing Moth & Flame, 11:30–12:45."]
  wait(2s)
  tab.click("Move to 12:45, Long table")
  expect tab.is_visible("Every table fills") and has_total(tab, 2310)
  expect tab.is_visible("34 of 36 seats taken, in 11 sessions. Everyone has a table.")
  expect tab.texts(css(".who", showing: "Wen")) == ["Wen down 210 +60 min"]
}

test "every tab fits a phone" {
  tab = open_tab("/")
  tab.resize(390, 800)
  for name in ["People", "Games", "Handouts", "Tables"] {
    tab.click(role(:tab, name))
    expect not tab.overflows_horizontally(css("html"))
  }
}

test "no run of clicks and typing makes the page panic" {
  set_time_limit(3m)
  tab = open_tab("/")
  tab.run_random_steps(200)
}
