import ./day { Day, SessionId }
import ./fixtures { at, book, hand_out, people, room, set_away, set_hours, set_known_by }

fn notes(day: Day, id: SessionId) -> List<Text> {
  roster(Plan.of(day), day.session(id)).map(it => "{it.person.name}: {it.note}")
}

test "everyone who isn't seated has a reason" {
  var day = room(7)
  set_known_by(edit day, 0, [1, 2, 3, 5, 6])
  set_known_by(edit day, 1, [2])
  set_hours(edit day, 5, at(12), at(18))
  set_hours(edit day, 6, at(10), at(10, minute: 30))
  morning = book(edit day, 0, at(10), (1, 4))
  beside = book(edit day, 1, at(10), (1, 1), audience: :experienced)
  afternoon = book(edit day, 0, at(14), (1, 1), audience: :newcomers)
  expect notes(day, morning) == [
    "Bo: Running Bramble",
    "Cy: Playing Bramble",
    "Di: Seated, knows it",
    "Ed: Saved for first impressions at 14:00",
    "Flo: Arrives at 12:00",
    "Gus: Leaves at 10:30",
  ]
  expect notes(day, beside).has("Ed: Hasn't played it yet")
  expect notes(day, afternoon).has("Di: Has already played it")
}

test "a spare seat stays empty if teaching would run into the table's next session" {
  var day = room(3)
  set_known_by(edit day, 0, [1])
  first = book(edit day, 0, at(10), (1, 2))
  book(edit day, 1, at(11), (1, 1), table: 0)
  expect notes(day, first) == ["Bo: Seated, knows it", "Cy: New, with no time to teach"]
}

test "someone who's away is listed as that, whatever the host wished for them" {
  var day = room(5, games: 1)
  id = book(edit day, 0, at(10), (1, 4))
  day.put_session(Session {
    ..day.session(id),
    asked_for: people([1, 4]),
    left_out: people([2]),
    is_locked: each(false, true),
  })

  for person in 1..=3 { set_away(edit day, person) }
  expect notes(day, id) == ["Bo: Away", "Cy: Away", "Di: Away", "Ed: Seated, new to it"]
}

test "while cards are out, a spare seat isn't put down to a lack of time" {
  var day = room(2, games: 1)
  set_known_by(edit day, 0, [1])
  id = book(edit day, 0, at(10), (1, 2))
  day = hand_out(day)
  set_hours(edit day, 2, at(10), at(18))
  expect notes(day, id) == ["Bo: Seated, knows it", "Cy: New, and would need teaching"]
}

test "someone who isn't counted, for lack of time to teach them, doesn't look free" {
  var day = room(3, games: 1)
  set_known_by(edit day, 0, [1])
  set_hours(edit day, 0, at(10), at(11))
  id = book(edit day, 0, at(10), (3, 3))
  expect notes(day, id) == ["Bo: Free", "Cy: New, with no time to teach"]
}
