import test_tabs { BrowserTab, css, open_tab, role }
import ../pages { add_person, lock_switch, open_day, open_editor, small_day, switch_lock }
import ../rules/clock
import ../rules/fixtures { at, book, people, room, set_hours }

with test_tabs

test "someone who's left out loses their seat, until that's pressed again" {
  tab = open_day(small_day())
  tab.click("Azure at 10:00, Table 0")
  tab.click("Leave out Cy")
  expect tab.texts(css(".note")) == ["Free", "Left out", "Free"]
    and not tab.is_disabled(lock_switch)
  tab.click("Leave out Cy")
  expect tab.texts(css(".note")) == List.filled(3, "Seated, new to it")
}

test "someone who's asked for gets the only seat" {
  tab = open_day(small_day())
  tab.click("Azure at 10:00, Table 0")
  tab.type("Most players", "1")
  expect tab.texts(css(".note")) == ["Seated, new to it", "Free", "Free"]
  tab.click("Ask for Di")
  tab.click("Save")
  expect tab.texts(css(".session-card .token")) == ["Di (new)", "Ann", "Cy"]
}

test "they're still asked for once the session has been locked and unlocked" {
  tab = open_day(small_day())
  tab.click("Azure at 10:00, Table 0")
  tab.type("Most players", "1")
  tab.click("Ask for Di")
  tab.click(lock_switch)
  tab.click("Save")
  tab.reload()
  tab.click("Azure at 10:00, Table 0")
  tab.click(lock_switch)
  expect tab.texts(css(".note")) == ["Free", "Free", "Seated, new to it"]
}

test "a locked table keeps its players, even from a first-impression test" {
  tab = open_day(small_day())
  switch_lock(tab, "Bramble at 12:00, Table 1")
  tab.click("Comet at 15:00, Table 2")
  tab.type("Starts", "12:00")
  expect tab.texts(css(".outcome p")) == ["Cy is needed at Bramble, 12:00–12:45."]
}

test "a lock takes in the sessions that start before it ends, unless it's turned off again" {
  var day = small_day()
  book(edit day, 0, at(13), (2, 2), audience: :experienced)
  book(edit day, 1, at(14), (1, 1))
  tab = open_day(day)
  for (clicks, locks) in [(2, 0), (1, 3)] {
    tab.click("Azure at 13:00, Table 0")
    for _ in 0..clicks { tab.click(lock_switch) }
    tab.click("Save")
    expect tab.count(css("[aria-label='Seats locked']")) == locks
  }
}

// Each game has a session for one, at 10:00, 12:00 and 14:00, and there are guests enough.
fn open_three_sessions() -> BrowserTab {
  var day = room(9)
  for game in 0..3 {
    id = book(edit day, game, at(10 + 2 * game), (1, 1))
    day.put_session(Session { ..day.session(id), asked_for: people([3 + game]) })
  }

  open_day(day)
}

fn locked_titles(tab: BrowserTab) -> List<Text> {
  tab.texts(css(".session-card:has([aria-label='Seats locked']) .title"))
}

test "a session that's locked and then moved to the morning doesn't lock the noon table" {
  tab = open_three_sessions()
  tab.click("Comet at 14:00, Table 2")
  tab.click(lock_switch)
  tab.type("Starts", "10:00")
  tab.click("Save")
  expect locked_titles(tab) == ["Azure", "Comet"]
}

test "whenever the switch is pressed, just those that start before the saved end are locked" {
  set_time_limit(3m)
  (start, length) = (each(at(10, minute: 45), at(11), at(12), at(15)), each(60, 120))
  is_pressed_first = each(true, false)
  tab = open_three_sessions()
  tab.click("Azure at 10:00, Table 0")
  if is_pressed_first { tab.click(lock_switch) }
  tab.type("Starts", clock.time_label(start))
  tab.type("Playing time", clock.length_label(length))
  if not is_pressed_first { tab.click(lock_switch) }
  tab.click("Save")

  // Azure takes a quarter of an hour to teach.
  begun = [("Bramble", at(12)), ("Comet", at(14))].filter(it => it.1 < start + 15 + length)
  expect locked_titles(tab) == (["Azure"] + begun.map(it => it.0)).map(it => "{it}")
}

test "locking a session that has been played leaves the morning's players where they sat" {
  tab = open_tab("/")
  switch_lock(tab, "Moth & Flame at 11:30, Corner booth")

  // These are the players of Lantern Market, Iron Orchard and Tidepool, as on a first visit.
  expect tab.texts(css(".session-card .token.new"))[..6]
    == ["Wen", "Felix", "Sam", "Omar", "Theo", "Bea"].map(name => "{name} (new)")
}

test "someone who was locked in is seated again once their hours are put right" {
  var day = room(4, games: 1)
  var morning = copy day.session(book(edit day, 0, at(10), (1, 3)))
  morning.lock(people([1, 3]))
  book(edit day, 0, at(13), (1, 1), audience: :experienced)
  set_hours(edit day, 3, at(11), at(12))
  tab = open_day(day.with_sessions([morning]))
  switch_lock(tab, "Azure at 13:00, Table 0")

  open_editor(tab, "People", "Di")
  tab.type("Arrives", "10:00")
  tab.click("Save")
  tab.click(role(:tab, "Tables"))
  expect tab.texts(css(".session-card .token.new")) == ["Bo (new)", "Di (new)"]
}

test "a session that's short while people are free says where its designer is playing" {
  var day = room(5, games: 2)
  book(edit day, 1, at(10), (4, 4))
  book(edit day, 0, at(15), (2, 2))
  book(edit day, 1, at(15, minute: 30), (2, 2))
  reason = "Needs 2 players, and has only 1. Bo is playing Azure, 15:00–16:15."
  tab = open_day(day)
  expect tab.texts(css(".why")) == ["Can't fill. {reason}"]
    and tab.has_text(css(".problem"), reason)
  tab.click("Bramble at 15:30, Table 1")
  expect tab.texts(css(".outcome p")) == [reason]
  expect tab.texts(css(".note")).count(note => note == "Free") == 2
}

test "Undo can't take a person away while a dialog is asking for them" {
  tab = open_day(small_day())
  add_person(tab, "Zed")
  tab.click(role(:tab, "Tables"))
  tab.click("Comet at 15:00, Table 2")
  tab.click("Ask for Zed")
  tab.press("ctrl+z")
  tab.click("Save")
  expect tab.texts(css(".session-card .token")).last() == "Zed (new)"
}
