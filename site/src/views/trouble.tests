import test_tabs { css, wait }
import ../pages { open_day, small_day }
import ../rules/fixtures { at, book, room, set_hours, set_known_by }

with test_tabs

test "the nearest time that works is offered, and one click moves the session there" {
  tab = open_day(small_day())
  wait(2s)
  tab.click("Move to 13:15, Table 2")
  expect tab.is_visible("Comet at 13:15, Table 2") and tab.is_visible("Every table fills")
  expect tab.is_visible("8 of 9 seats taken, in 3 sessions. Everyone has a table.")
}

test "it says so if no move would help" {
  var day = small_day()
  set_known_by(edit day, 2, [3])
  tab = open_day(day)
  wait(2s)
  expect tab.has_text(css(".problem"), "No clear time was found")
    and tab.count(css(".problem button")) == 0
}

test "a very large day is searched only when the host asks" {
  var day = small_day()
  for person in 4..340 { set_hours(edit day, person, at(10), at(10, minute: 15)) }
  tab = open_day(day)
  wait(2s)
  tab.click("Look for a better time")
  wait(2s)
  expect tab.is_visible("Move to 13:15, Table 2")
}

test "it names those who have nothing to do" {
  var day = room(4)
  book(edit day, 0, at(10), (1, 1))
  expect open_day(day).is_visible("1 of 1 seat taken, in 1 session. Not seated all day: Bo, Cy.")
}
