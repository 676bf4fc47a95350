// What the host does with locks, from end to end.
import test_tabs { BrowserTab, css, open_tab, role, wait }
import ./pages { add_person, click_all, hand_out_cards, has_total, lock_count, lock_switch }
import ./pages { open_day, open_editor, plan_next_meeting, reasons, seats, set_leaving_time }
import ./pages { small_day, switch_lock, told }
import ./rules/clock
import ./rules/day { Audience, Session }
import ./rules/fixtures { at, book, empty_morning, one_table, people, room, set_hours }

with test_tabs

const no_players = "It's locked with no players."
const morning = "Azure at 10:00, Table 0"
const afternoon = "Bramble at 14:00, Table 0"

test "someone who was asked for still is, once the session has been locked and unlocked" {
  tab = open_day(small_day())
  tab.click("Azure at 10:00, Table 0")
  tab.type("Most players", "1")
  tab.click("Ask for Di")
  tab.click(lock_switch)
  tab.click("Save")
  tab.reload()
  tab.click("Azure at 10:00, Table 0")
  tab.click(lock_switch)
  expect tab.texts(css(".note")) == ["Free", "Free", "Seated, new to it"]
}

test "a locked table keeps its players, even from a first-impression test" {
  tab = open_day(small_day())
  switch_lock(tab, "Bramble at 12:00, Table 1")
  tab.click("Comet at 15:00, Table 2")
  tab.type("Starts", "12:00")
  expect tab.texts(css(".outcome p")) == ["Cy is needed at Bramble, 12:00–12:45."]
}

test "a lock takes in the sessions that start before it ends, unless it's turned off again" {
  var day = small_day()
  book(edit day, 0, at(13), (2, 2), audience: :experienced)
  book(edit day, 1, at(14), (1, 1))
  tab = open_day(day)
  for (clicks, locks) in [(2, 0), (1, 3)] {
    tab.click("Azure at 13:00, Table 0")
    for _ in 0..clicks { tab.click(lock_switch) }
    tab.click("Save")
    expect lock_count(tab) == locks
  }
}

// Each game has a session for one, at 10:00, 12:00 and 14:00, and there are guests enough.
fn open_three_sessions() -> BrowserTab {
  var day = room(9)
  for game in 0..3 {
    id = book(edit day, game, at(10 + 2 * game), (1, 1))
    day.put_session(Session { ..day.session(id), asked_for: people([3 + game]) })
  }

  open_day(day)
}

fn locked_titles(tab: BrowserTab) -> List<Text> {
  tab.texts(css(".session-card:has([aria-label='Seats locked']) .title"))
}

test "a session that's locked and then moved to the morning doesn't lock the noon table" {
  tab = open_three_sessions()
  tab.click("Comet at 14:00, Table 2")
  tab.click(lock_switch)
  tab.type("Starts", "10:00")
  tab.click("Save")
  expect locked_titles(tab) == ["Azure", "Comet"]
}

test "whenever the switch is pressed, just those that start before the saved end are locked" {
  set_time_limit(3m)
  (start, length) = (each(at(10, minute: 45), at(11), at(12), at(15)), each(60, 120))
  is_pressed_first = each(true, false)
  tab = open_three_sessions()
  tab.click("Azure at 10:00, Table 0")
  if is_pressed_first { tab.click(lock_switch) }
  tab.type("Starts", clock.time_label(start))
  tab.type("Playing time", clock.length_label(length))
  if not is_pressed_first { tab.click(lock_switch) }
  tab.click("Save")

  // Azure takes a quarter of an hour to teach.
  begun = [("Bramble", at(12)), ("Comet", at(14))].filter(it => it.1 < start + 15 + length)
  expect locked_titles(tab) == (["Azure"] + begun.map(it => it.0)).map(it => "{it}")
}

test "locking a session that has been played leaves the morning's players where they sat" {
  tab = open_tab("/")
  switch_lock(tab, "Moth & Flame at 11:30, Corner booth")

  // These are the players of Lantern Market, Iron Orchard and Tidepool, as on a first visit.
  expect tab.texts(css(".session-card .token.new"))[..6]
    == ["Wen", "Felix", "Sam", "Omar", "Theo", "Bea"].map(name => "{name} (new)")
}

test "someone who was locked in is seated again once their hours are put right" {
  var day = room(4, games: 1)
  var first = copy day.session(book(edit day, 0, at(10), (1, 3)))
  first.lock(people([1, 3]))
  book(edit day, 0, at(13), (1, 1), audience: :experienced)
  set_hours(edit day, 3, at(11), at(12))
  tab = open_day(day.with_sessions([first]))
  switch_lock(tab, "Azure at 13:00, Table 0")

  open_editor(tab, "People", "Di")
  tab.type("Arrives", "10:00")
  tab.click("Save")
  tab.click(role(:tab, "Tables"))
  expect tab.texts(css(".session-card .token.new")) == ["Bo (new)", "Di (new)"]
}

// Cy is asked for in the morning. The afternoon is locked, and then Di is added.
fn open_locked_day() -> BrowserTab {
  tab = open_day(empty_morning())
  click_all(tab, "Tables", [morning, "Ask for Cy", "Save"])
  switch_lock(tab, afternoon)
  add_person(tab, "Di")
  tab
}

test "a morning that couldn't fill stays empty once the day is locked, and carries nothing over" {
  tab = open_locked_day()
  for _ in 0..2 {
    expect has_total(tab, 150) and lock_count(tab) == 2 and reasons(tab) == [no_players]
    wait(2s)
    expect tab.texts(css(".problem > *")) == ["Azure at 10:00", no_players]
    tab.reload()
  }

  plan_next_meeting(tab)
  tab.click("New session")
  expect tab.texts(css(".carried")) == ["+75 carried over", "−150 carried over"]
  for (field, value) in [("Game", "Azure"), ("Fewest players", "3"), ("Most players", "3")] {
    tab.type(field, value)
  }

  tab.click("First impressions")
  tab.click("Add session")
  expect seats(tab) == ["Bo Cy Di"]
}

test "unlocking a session that couldn't fill gives back its requests, and lets it fill" {
  tab = open_locked_day()
  click_all(tab, "Tables", [morning])
  expect tab.texts(css(".outcome p")) == [no_players]
  tab.click(lock_switch)
  expect tab.attribute("Ask for Cy", "aria-pressed") == "true"
  tab.click("Save")
  expect seats(tab) == ["Bo Cy Di", "Ann Cy"] and lock_count(tab) == 1 and has_total(tab, 375)
}

test "a session that's locked with nobody fills once enough people are asked for, and stays locked" {
  tab = open_day(empty_morning())
  switch_lock(tab, afternoon)
  add_person(tab, "Di")
  click_all(tab, "Tables", [morning, "Ask for Bo", "Save"])
  expect reasons(tab) == ["Needs 3 players, and has only 1."] and has_total(tab, 150)
  click_all(tab, "Tables", [morning, "Ask for Cy", "Ask for Di", "Save"])
  expect seats(tab) == ["Bo Cy Di", "Ann Cy"] and lock_count(tab) == 2 and has_total(tab, 375)
}

test "while cards are out, an empty lock changes no card, and unlocking it tells all at its table" {
  tab = open_day(empty_morning())
  hand_out_cards(tab)
  switch_lock(tab, afternoon)
  add_person(tab, "Di")
  expect reasons(tab) == [no_players] and told(tab) == ["Every card is up to date."]
  switch_lock(tab, morning)
  expect seats(tab) == ["Bo Cy Di", "Ann Cy"] and has_total(tab, 375)
  now = "Now 10:00–11:15, Azure, Table 0"
  expect told(tab)
    == ["Tell 4 people", "Ann", "{now}, you run it"]
      + ["Bo", "Cy", "Di"].flat_map(name => ["{name}", "{now}, new to you"])
}

test "a lock whose only player is removed has nobody, until it's unlocked" {
  var day = one_table(3, 1)
  book(edit day, 0, at(10), (1, 1))
  tab = open_day(day)
  expect seats(tab) == ["Bo"]
  switch_lock(tab, morning)
  click_all(tab, "People", ["Edit Bo", "Remove", "Remove anyway"])
  expect has_total(tab, 0)
  wait(2s)
  expect tab.texts(css(".problem > *")) == ["Azure at 10:00", no_players]
  switch_lock(tab, morning)
  expect seats(tab) == ["Cy"] and has_total(tab, 75)
}

test "a session that can't fill can be locked itself, which takes in the earlier ones" {
  var day = one_table(3, 2)
  book(edit day, 1, at(10), (2, 2))
  book(edit day, 0, at(14), (3, 3))
  tab = open_day(day)
  switch_lock(tab, "Azure at 14:00, Table 0")
  add_person(tab, "Di")
  expect lock_count(tab) == 2 and seats(tab) == ["Ann Cy"] and reasons(tab) == [no_players]
  expect has_total(tab, 150)
}

test "those whom a later test no longer needs aren't seated in a morning that's over" {
  var day = one_table(3, 2)
  book(edit day, 0, at(10), (2, 2))
  book(edit day, 1, at(12), (2, 2))
  book(edit day, 0, at(15), (2, 2), audience: :newcomers)
  tab = open_day(day)
  switch_lock(tab, "Bramble at 12:00, Table 0")
  set_leaving_time(tab, "Cy", "14:00")
  expect has_total(tab, 150)
  expect reasons(tab) == [no_players, "Needs 2 newcomers, and has only 1."]
}

test "an unfilled session's lock goes by its card, which has teaching time unless all must know it" {
  (audience, locks) = each((Audience.anyone, 2), (Audience.experienced, 1))
  var day = room(3)
  book(edit day, 0, at(10), (3, 3), audience: audience)
  for game in [1, 2] {
    book(edit day, game, at(11, minute: 15 * (game - 1)), (1, 1))
  }

  tab = open_day(day)
  switch_lock(tab, morning)
  expect lock_count(tab) == locks
}
