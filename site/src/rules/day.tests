import ./fixtures { at, book, people, room, set_hours, set_known_by }

test "removing a designer removes their game, its sessions and what they knew" {
  var day = room(4)
  set_known_by(edit day, 1, [0, 3])
  book(edit day, 0, at(10), (1, 2))
  kept = book(edit day, 1, at(10), (1, 2))
  day.put_session(Session { ..day.session(kept), asked_for: people([0, 2]) })
  day.remove_person(PersonId(0))
  expect day.session(kept).asked_for == people([2])
  expect day.people.keys() == people([1, 2, 3])
  expect day.games.keys() == [GameId(1), GameId(2)]
  expect day.sessions.keys() == [kept]
  expect day.game(GameId(1)).known_by == people([3])
}

test "someone who's removed while a session is locked isn't asked for once it's unlocked" {
  var day = room(5, games: 1)
  var session = Session {
    ..day.session(book(edit day, 0, at(10), (1, 2))),
    asked_for: people([3, 4]),
  }

  session.lock(people([1]))
  day.put_session(session)
  day.remove_person(PersonId(3))
  expect day.session(session.id).set_aside == people([4])
}

test "removing a table or a game removes only its own sessions" {
  var day = room(3)
  book(edit day, 0, at(10), (1, 2))
  book(edit day, 1, at(10), (1, 2))
  kept = book(edit day, 2, at(10), (1, 2))
  day.remove_table(TableId(0))
  day.remove_game(GameId(1))
  expect day.sessions.keys() == [kept]
}

test "a day reads back from JSON, unless it names a designer who isn't there" {
  var day = room(3)
  book(edit day, 0, at(10), (1, 2))
  saved = json.encode(day)
  expect json.try_decode<Day>(saved) == day
  expect json.try_decode<Day>(saved.replace(`"designer":2`, `"designer":9`)) is none
}

fn saved_day() -> Text {
  var day = room(4, games: 1)
  set_known_by(edit day, 0, [1])
  id = book(edit day, 0, at(10), (1, 2))
  day.put_session(Session { ..day.session(id), asked_for: people([1]), left_out: people([2]) })
  json.encode(day)
}

fn is_read_with(before: Str, after: Str) -> Bool {
  require saved_day().contains(before)

  json.try_decode<Day>(saved_day().replace(before, after)) is not none
}

test "a saved day is refused if it names a player who isn't among its people" {
  for (list, named) in [("known_by", 1), ("asked_for", 1), ("left_out", 2)] {
    expect is_read_with("{list}\":[{named}", "{list}\":[{named},3")
    expect not is_read_with("{list}\":[{named}", "{list}\":[{named},5")
  }
}

test "a locked session that was saved with no list of earlier requests is still read" {
  expect is_read_with(`"is_locked":false,"set_aside":[]`, `"is_locked":true`)
  expect is_read_with(`false,"set_aside":[]`, `true,"set_aside":[3]`)
  expect not is_read_with(`false,"set_aside":[]`, `true,"set_aside":[5]`)
}

test "nobody is away in a day that was saved before anyone could be" {
  older = saved_day().replace(`,"is_away":false`, "")
  expect not older.contains("is_away")
  expect json.try_decode<Day>(older).map(day => day.attending().size) == 4
}

test "a saved session has to start on a quarter hour, before midnight" {
  starts = [-15, 0, 1, 607, 615, 1425, 1439, 1440]
  expect starts.filter(it => is_read_with(`"start":600`, `"start":` + "{it}")) == [0, 615, 1425]
}

test "a saved day can't use the largest id, and one that uses the next can still be added to" {
  var day = room(3)
  last = Int.max_value() - 1
  set_hours(edit day, last, at(10), at(12))
  saved = json.encode(day)
  expect json.try_decode<Day>(saved.replace("{last}", "{last + 1}")) is none
  expect json.try_decode<Day>(saved) == day
  expect [0, 1].map(game => Int(book(edit day, game, at(10), (1, 1)))) == [3, 4]
}
