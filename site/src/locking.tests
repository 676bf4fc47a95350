// What a lock does to the sessions that can't fill, from end to end.
import test_tabs { BrowserTab, css, wait }
import ./pages { add_person, click_all, has_total, lock_count, lock_switch, open_day }
import ./pages { plan_next_meeting, reasons, seats, set_leaving_time, switch_lock }
import ./rules/day { Audience }
import ./rules/fixtures { at, book, empty_morning, one_table, room }

with test_tabs

const no_players = "It's locked with no players."
const morning = "Azure at 10:00, Table 0"

// Cy is asked for in the morning. The afternoon is locked, and then Di is added.
fn open_locked_day() -> BrowserTab {
  tab = open_day(empty_morning())
  click_all(tab, "Tables", [morning, "Ask for Cy", "Save"])
  switch_lock(tab, "Bramble at 14:00, Table 0")
  add_person(tab, "Di")
  tab
}

test "a morning that couldn't fill stays empty once the day is locked, and carries nothing over" {
  tab = open_locked_day()
  for _ in 0..2 {
    expect has_total(tab, 150) and lock_count(tab) == 2 and reasons(tab) == [no_players]
    wait(2s)
    expect tab.texts(css(".problem > *")) == ["Azure at 10:00", no_players]
    tab.reload()
  }

  plan_next_meeting(tab)
  tab.click("New session")
  expect tab.texts(css(".carried")) == ["+75 carried over", "−150 carried over"]
  for (field, value) in [("Game", "Azure"), ("Fewest players", "3"), ("Most players", "3")] {
    tab.type(field, value)
  }

  tab.click("First impressions")
  tab.click("Add session")
  expect seats(tab) == ["Bo Cy Di"]
}

test "unlocking it gives back its requests, and lets it fill" {
  tab = open_locked_day()
  click_all(tab, "Tables", [morning])
  expect tab.texts(css(".outcome p")) == [no_players]
  tab.click(lock_switch)
  expect tab.attribute("Ask for Cy", "aria-pressed") == "true"
  tab.click("Save")
  expect seats(tab) == ["Bo Cy Di", "Ann Cy"] and lock_count(tab) == 1 and has_total(tab, 375)
}

test "a session that can't fill can be locked itself, which takes in the earlier ones" {
  var day = one_table(3, 2)
  book(edit day, 1, at(10), (2, 2))
  book(edit day, 0, at(14), (3, 3))
  tab = open_day(day)
  switch_lock(tab, "Azure at 14:00, Table 0")
  add_person(tab, "Di")
  expect lock_count(tab) == 2 and seats(tab) == ["Ann Cy"] and reasons(tab) == [no_players]
  expect has_total(tab, 150)
}

test "those whom a later test no longer needs aren't seated in a morning that's over" {
  var day = one_table(3, 2)
  book(edit day, 0, at(10), (2, 2))
  book(edit day, 1, at(12), (2, 2))
  book(edit day, 0, at(15), (2, 2), audience: :newcomers)
  tab = open_day(day)
  switch_lock(tab, "Bramble at 12:00, Table 0")
  set_leaving_time(tab, "Cy", "14:00")
  expect has_total(tab, 150)
  expect reasons(tab) == [no_players, "Needs 2 newcomers, and has only 1."]
}

test "its lock goes by the end on its card, which has teaching time unless all have to know it" {
  (audience, locks) = each((Audience.anyone, 2), (Audience.experienced, 1))
  var day = room(3)
  book(edit day, 0, at(10), (3, 3), audience: audience)
  for game in [1, 2] {
    book(edit day, game, at(11, minute: 15 * (game - 1)), (1, 1))
  }

  tab = open_day(day)
  switch_lock(tab, morning)
  expect lock_count(tab) == locks
}
