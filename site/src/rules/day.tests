import ./fixtures { at, book, people, room, set_known_by }

test "removing a designer removes their game, its sessions and what they knew" {
  var day = room(4)
  set_known_by(edit day, 1, [0, 3])
  book(edit day, 0, at(10), (1, 2))
  kept = book(edit day, 1, at(10), (1, 2))
  day.put_session(Session { ..day.session(kept), asked_for: people([0, 2]) })
  day.remove_person(PersonId(0))
  expect day.session(kept).asked_for == people([2])
  expect day.people.keys() == people([1, 2, 3])
  expect day.games.keys() == [GameId(1), GameId(2)]
  expect day.sessions.keys() == [kept]
  expect day.game(GameId(1)).known_by == people([3])
}

test "removing a table or a game removes only its own sessions" {
  var day = room(3)
  book(edit day, 0, at(10), (1, 2))
  book(edit day, 1, at(10), (1, 2))
  kept = book(edit day, 2, at(10), (1, 2))
  day.remove_table(TableId(0))
  day.remove_game(GameId(1))
  expect day.sessions.keys() == [kept]
}

test "a day reads back from JSON, unless it names a designer who isn't there" {
  var day = room(3)
  book(edit day, 0, at(10), (1, 2))
  saved = json.encode(day)
  expect json.try_decode<Day>(saved) == day
  expect json.try_decode<Day>(saved.replace(`"designer":2`, `"designer":9`)) is none
}
