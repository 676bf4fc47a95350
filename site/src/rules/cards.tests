import json
import ./day { Game, GameId, Session, SessionId, Table, TableId }
import ./fixtures { at, set_known_by }
import ./fixtures { hand_out, handed_out_day, people, requested_day, set_away, set_hours }
import ./next_day
import ./plan { Plan }

fn words(lines: [Line]) -> List<Text> {
  lines.map(it => "{it.span.label()} {it.title}, {it.table_name}, {it.part.label}")
}

test "everyone who isn't away is handed a card, even an empty one" {
  var day = requested_day()
  set_away(edit day, 4)
  day = hand_out(day)
  expect day.handouts?.cards.keys() == people([0, 1, 2, 3, 5])
  expect words(day.card_held_by(PersonId(2))) == [
    "10:00–11:15 Azure, Left, new to you",
    "12:00–13:15 Bramble, Right, new to you",
    "14:00–15:00 Azure, Left, you know it",
  ]
  expect hand_out(fixtures.room(3)).handouts?.cards.values() == [[], [], []]
}

test "the cards are saved with the day, but an older day and the next meeting have none" {
  day = handed_out_day()
  expect json.try_decode<Day>(json.encode(day)) == day
  older = json.encode(requested_day())
  expect not older.contains("handouts") and json.decode<Day>(older).handouts is none
  expect next_day.after(Plan.of(day).schedule).handouts is none
}

test "a saved day is refused if a stranger holds one of its cards" {
  saved = json.encode(handed_out_day())
  expect json.try_decode<Day>(saved.replace(`"cards":[[0,`, `"cards":[[99,`)) is none
}

test "the id of something that's gone isn't given out again while it's on a card" {
  var day = handed_out_day()
  last = day.sessions_in_order()[2].id
  day.remove_session(last)
  expect day.unused_id() == Int(last) + 1
  day.take_back()
  expect day.unused_id() == Int(last)
}

test "someone who takes a removed person's id doesn't get their card" {
  var day = handed_out_day()
  day.remove_person(PersonId(4))
  set_hours(edit day, 4, at(10), at(18))
  expect day.handouts?.cards.keys() == people([0, 1, 2, 3, 5])
}

// Only those who are asked for may play on this day, so it's plain who sits where.
fn fixed_day() -> Day {
  day = requested_day()
  hand_out(day.with_sessions(day.sessions.values().map(session => {
    Session { ..session, left_out: day.people.keys().filter(it => not session.asked_for.has(it)) }
  })))
}

fn told(day: Day) -> List<Text> {
  changes(Plan.of(day).schedule).flat_map(change => {
    words(change.no_longer).map(it => "{change.person.name} loses {it}")
      + words(change.now).map(it => "{change.person.name} gains {it}")
  })
}

test "new names and hours change no card, and nor does anything while none are out" {
  var day = fixed_day()
  day.put_table(Table { id: TableId(0), name: "Porch" })
  day.put_game(Game { ..day.game(GameId(0)), title: "Amber", color: :red })
  day.put_person(Person { ..day.person(PersonId(2)), name: "Cyrus", leaves: at(16) })
  expect told(day) == [] and told(requested_day()) == []
}

test "a line changes with its times, its table or its part" {
  day = fixed_day()
  last = day.sessions_in_order()[2]
  expect told(day.with_sessions([Session { ..last, play_minutes: 90 }]))[..2] == [
    "Ann loses 14:00–15:00 Azure, Left, you run it",
    "Ann gains 14:00–15:30 Azure, Left, you run it",
  ]
  expect told(day.with_sessions([Session { ..last, table: TableId(1) }]))[..2] == [
    "Ann loses 14:00–15:00 Azure, Left, you run it",
    "Ann gains 14:00–15:00 Azure, Right, you run it",
  ]

  var known = day
  set_known_by(edit known, 0, [4])
  expect told(known) == [
    "Ed loses 10:00–11:15 Azure, Left, new to you",
    "Ed gains 10:00–11:15 Azure, Left, you know it",
  ]
}

test "a line changes with its game, even if that has the same designer and name" {
  var day = fixed_day()
  day.put_game(Game { ..day.game(GameId(1)), id: GameId(20) })
  day.put_session(Session { ..day.sessions_in_order()[1], game: GameId(20) })
  expect changes(Plan.of(day).schedule).map(it => it.person.name) == ["Bo", "Cy", "Di"]
}

test "a session that's drawn again just as it was changes no card" {
  var day = fixed_day()
  last = day.sessions_in_order()[2]
  day.remove_session(last.id)
  day.put_session(Session { ..last, id: SessionId(day.unused_id()) })
  expect told(day) == []
}

test "a table that's gone is still named, and nobody who's away or removed is listed" {
  var day = fixed_day()
  day.remove_table(TableId(0))
  day.remove_person(PersonId(3))
  for person in [1, 2] { set_away(edit day, person) }
  expect told(day) == [
    "Ann loses 10:00–11:15 Azure, Left, you run it",
    "Ann loses 14:00–15:00 Azure, Left, you run it",
    "Ed loses 10:00–11:15 Azure, Left, new to you",
  ]
}

test "someone who had no card is listed only once they have a seat" {
  var day = fixed_day()
  set_hours(edit day, 6, at(16), at(18))
  expect told(day) == []
  set_hours(edit day, 6, at(10), at(12))
  day.put_session(Session { ..day.sessions_in_order()[0], most: 4 })
  expect told(day) == ["Gus gains 10:00–11:15 Azure, Left, new to you"]
}
