import json
import test_tabs { css, role }
import ./pages { add_person, away_switch, click_all, has_total, locked_day, open_day, saved_day }
import ./pages { seats }
import ./rules/fixtures { empty_morning }

with test_tabs

// Each row is the tab to start from, the clicks that raise a question, and its yes.
const questions: List<(Text, List<Text>, Text)> = [
  ("Tables", ["Day", "Plan the next meeting…"], "Replace it"),
  ("Tables", ["Day", "Start an empty day…"], "Replace it"),
  ("Tables", ["Day", "Load the sample…"], "Replace it"),
  ("Tables", ["Edit Table 0", "Remove"], "Remove anyway"),
  ("People", ["Edit Ann", "Remove"], "Remove anyway"),
  ("Games", ["Edit Azure", "Remove"], "Remove anyway"),
  ("People", ["Edit Di", "Remove"], "Remove anyway"),
  ("People", ["Edit Di", away_switch, "Save"], "Save anyway"),
]

test "a yes changes the day that was asked about, and never one that another tab saved since" {
  set_time_limit(3m)
  (view, clicks, yes) = questions[each(0..questions.size)]
  is_overtaken = each(false, true)
  tab = open_day(locked_day())
  click_all(tab, view, clicks)

  // This has the same ids as the locked day, for other people, games and tables.
  var theirs = sample.sample_day()
  theirs.title = "Saved elsewhere"
  if is_overtaken { tab.store(:local, "day", json.encode(theirs)) }
  if tab.is_visible(yes) { tab.click(yes) }

  stored = saved_day(tab)
  expect tab.count(css("dialog")) == 0
  expect if is_overtaken { stored == theirs } else { stored != locked_day() }
}

test "Undo goes back just 200 changes" {
  set_time_limit(3m)
  tab = open_day(empty_morning())
  add_person(tab, "Di")
  tab.click(role(:tab, "Tables"))
  tab.focus("Bramble at 14:00, Table 0")
  for _ in 0..100 {
    for key in ["down", "up"] { tab.press(key) }
  }

  for _ in 0..200 {
    expect not tab.is_disabled("Undo")
    tab.click("Undo")
  }

  expect tab.is_disabled("Undo") and tab.is_visible("Bramble at 14:00, Table 0")
  expect seats(tab) == ["Bo Cy Di", "Ann Cy"] and has_total(tab, 375)
}
