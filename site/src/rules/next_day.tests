import json
import ./day { GameId }
import ./fixtures { at, book, first_meeting, next_meeting, set_away, set_hours }
import ./sample

// Returns the minutes given and received that each person has carried over.
fn carried(day: Day) -> List<(Int, Int)> {
  day.people.keys().map(id => (day.carried.given_by(id), day.carried.received_by(id)))
}

test "everyone's minutes are carried over, on top of those from before, even if they're away" {
  var day = next_meeting(first_meeting())
  expect carried(day) == [(75, 135), (45, 225), (120, 0), (120, 0)]
  set_away(edit day, 3)
  book(edit day, 0, at(10), (2, 2))
  expect carried(day) == [(75, 135), (45, 225), (120, 0), (120, 0)]
  day = next_meeting(day)
  expect carried(day) == [(75, 255), (105, 225), (180, 0), (120, 0)]
  expect day.carried.totals() == (480, 480) and next_meeting(day) == day
}

test "a session that can't fill carries nothing over" {
  var day = first_meeting()
  book(edit day, 2, at(14), (4, 4), table: 0)
  expect next_meeting(day).carried.totals() == (360, 360)
}

test "a designer keeps what they carried over when their game is removed or changes hands" {
  var day = next_meeting(first_meeting())
  day.remove_game(GameId(0))
  day.put_game(Game { ..day.game(GameId(1)), designer: PersonId(3) })
  expect carried(next_meeting(day)) == [(75, 135), (45, 225), (120, 0), (120, 0)]
}

test "a removed person's minutes stay in the totals, and don't pass to one who gets their id" {
  var day = next_meeting(first_meeting())
  for person in [0, 3] { day.remove_person(PersonId(person)) }
  set_hours(edit day, day.unused_id(), at(10), at(18))
  expect day.people.keys() == fixtures.people([1, 2, 3])
  for later in [day, next_meeting(day), json.decode<Day>(json.encode(day))] {
    expect carried(later) == [(45, 225), (120, 0), (0, 0)] and later.carried.totals() == (360, 360)
    expect (later.carried.given_by_removed, later.carried.received_by_removed) == (195, 135)
  }
}

test "an older saved day, the sample and an empty day have nothing carried over" {
  saved = json.encode(next_meeting(first_meeting()))
  older = json.decode<Day>(saved.cut_text(`,"carried":`).0 + "}")
  expect older.people.size == 4
  expect [older, sample.sample_day(), Day("Empty")].all(day => day.carried.totals() == (0, 0))
}

// Reads a day on which a person has given these minutes, and Ann has received those.
fn is_read_with(person: Int, given: Int, received: Int) -> Bool {
  json.try_decode<Day>(fixtures.saved_with(first_meeting(), [(person, given)], [(0, received)]))
    is not none
}

test "a saved day is refused if its carried minutes couldn't have come about" {
  expect is_read_with(3, 60, 60) and is_read_with(3, 1 << 56, 1 << 56)
  expect not is_read_with(4, 60, 60)
  expect not is_read_with(3, 60, 61)
  expect not is_read_with(3, -60, -60)
  expect not is_read_with(3, Int.max_value(), Int.max_value())
}
