import test_tabs { css, role, wait }
import ../pages { has_total, open_day, reasons, small_day, switch_away }
import ../rules/day { Seats }
import ../rules/fixtures { at, book, one_table, room, set_away, set_hours, set_known_by }

with test_tabs

test "the nearest time that works is offered, and one click moves the session there" {
  tab = open_day(small_day())
  wait(2s)
  tab.click("Move to 13:15, Table 2")
  expect tab.is_visible("Comet at 13:15, Table 2") and tab.is_visible("Every table fills")
  expect tab.is_visible("8 of 9 seats taken, in 3 sessions. Everyone has a table.")
}

test "the host is told if no move would help" {
  var day = small_day()
  set_known_by(edit day, 2, [3])
  tab = open_day(day)
  wait(2s)
  expect tab.has_text(css(".problem"), "No clear time was found")
    and tab.count(css(".problem button")) == 0
}

test "the host isn't told to change who a session needs, if its designer is away" {
  var day = room(3, games: 2)
  for game in 0..2 { book(edit day, game, at(10), (5, 5)) }
  set_away(edit day, 0)
  tab = open_day(day)
  wait(2s)
  expect tab.texts(css(".problem p:last-child")) == [
    "No clear time was found for it.",
    "No clear time was found for it. Try changing who it needs.",
  ]
}

test "a designer who has left is offered an earlier time, but one who's away is offered nothing" {
  var day = one_table(3, 1)
  set_hours(edit day, 0, at(10), at(12))
  book(edit day, 0, at(14), (2, 2))
  tab = open_day(day)
  wait(2s)
  expect tab.texts(css(".problem > *"))
    == ["Azure at 14:00", "Ann is only here 10:00–12:00.", "Move to 10:45, Table 0"]
  switch_away(tab, "Ann")
  tab.click(role(:tab, "Tables"))
  wait(2s)
  expect tab.texts(css(".problem > *"))
    == ["Azure at 14:00", "Ann is away.", "No clear time was found for it."]
}

// Nobody needs teaching, so the second session fits exactly once the first has ended.
fn two_hour_day() -> Day {
  var day = room(3, games: 1)
  for person in 0..3 { set_hours(edit day, person, at(10), at(12)) }
  set_known_by(edit day, 0, [1, 2])
  for start in [at(10), at(10, minute: 30)] { book(edit day, 0, start, (2, 2)) }
  day
}

test "a move is offered over teaching time that isn't used" {
  tab = open_day(two_hour_day())
  wait(2s)
  tab.click("Move to 11:00, Table 0")
  expect tab.is_visible("Every table fills") and has_total(tab, 240)
}

test "a move is offered over a session that can't fill, and has no move of its own" {
  var day = two_hour_day()
  book(edit day, 0, at(11), (5, 5))
  tab = open_day(day)
  no_move = css(".problem", showing: "No clear time was found")
  wait(2s)
  expect tab.count(no_move) == 1 and tab.has_text(no_move, "Azure at 11:00")
  tab.click("Move to 11:00, Table 0")
  wait(2s)
  expect tab.count(css(".problem")) == 1 and tab.count(no_move) == 1 and has_total(tab, 240)
}

test "the offer follows a session that's moved and still can't fill" {
  var day = room(3, games: 1)
  set_known_by(edit day, 0, [1, 2])
  book(edit day, 0, at(13), (2, 2), audience: :experienced, play_minutes: 120)
  book(edit day, 0, at(13, minute: 30), (2, 2), audience: :experienced)
  tab = open_day(day)
  wait(2s)
  expect tab.is_visible("Move to 12:00, Table 0")
  tab.press_in("Azure at 13:30, Table 0", "down")
  wait(2s)
  expect tab.is_visible("Move to 15:00, Table 0")
}

test "a very large day is searched only when the host asks" {
  var day = small_day()
  for person in 4..340 { set_hours(edit day, person, at(10), at(10, minute: 15)) }
  tab = open_day(day)
  wait(2s)
  tab.click("Look for a better time")
  wait(2s)
  expect tab.is_visible("Move to 13:15, Table 2")
}

test "the summary names those who have nothing to do" {
  var day = room(4)
  book(edit day, 0, at(10), (1, 1))
  expect open_day(day).is_visible("1 of 1 seat taken, in 1 session. Not seated all day: Bo, Cy.")
}

// Everyone leaves at 12:00, so there's no time to teach Azure at 11:00.
fn last_hour(known_by: [Int], fewest: Seats) -> Day {
  var day = one_table(3, 1)
  for person in 0..3 { set_hours(edit day, person, at(10), at(12)) }
  set_known_by(edit day, 0, known_by)
  book(edit day, 0, at(11), (fewest, 3))
  day
}

test "teaching time is blamed only if enough people could play but for that" {
  expect reasons(open_day(last_hour([1, 2], 3))) == ["Needs 3 players, and has only 2."]
  expect reasons(open_day(last_hour([1], 3))) == ["Needs 3 players, and has only 1."]
  expect reasons(open_day(last_hour([1], 2)))
    == ["Too few know the game, and there's no time to teach it."]
}

test "a session fills once its fewest players are lowered to the count that it gave" {
  var day = one_table(3, 1)
  set_hours(edit day, 1, at(10), at(14))
  book(edit day, 0, at(10), (1, 1))
  book(edit day, 0, at(12), (1, 1), audience: :experienced)
  book(edit day, 0, at(15), (2, 2), audience: :experienced)
  tab = open_day(day)
  expect reasons(tab) == ["Needs 2 experienced players, and has only 1."]
  tab.click("Azure at 15:00, Table 0")
  tab.type("Fewest players", "1")
  tab.click("Save")
  expect tab.is_visible("Every table fills")
}
