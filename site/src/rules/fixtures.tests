// Short ways to write a day in a test, and the days written by hand that several tests share.
import json
import ./cards
import ./clock { TimeOfDay }
import ./day { Audience, Day, Game, GameId, Person, PersonId, PlayMinutes, Seats, Session }
import ./day { SessionId, Table, TableId }
import ./next_day
import ./plan { Plan }

pub fn at(hour: Int, minute: Int = 0) -> TimeOfDay { hour * 60 + minute }

pub fn people(numbers: [Int]) -> List<PersonId> { numbers.map(number => PersonId(number)) }

// People 0, 1 and 2 designed games 0, 1 and 2, which take 15 minutes to teach. There's a table for
// each game, and everyone stays from 10:00 to 18:00.
pub fn room(headcount: Int, games: Int = 3) -> Day {
  var day = Day("Test day")
  for number in 0..headcount { set_hours(edit day, number, at(10), at(18)) }
  for number in 0..games {
    day.put_table(Table { id: TableId(number), name: "Table {number}" })
    day.put_game(Game {
      id: GameId(number),
      title: ["Azure", "Bramble", "Comet"][number],
      designer: PersonId(number),
      teach_minutes: 15,
      color: :blue,
    })
  }

  day
}

// The same people and games, but there's one table, and everyone leaves at 17:00.
pub fn one_table(headcount: Int, games: Int) -> Day {
  var day = room(headcount, games: games)
  for number in 0..headcount { set_hours(edit day, number, at(10), at(17)) }
  for number in 1..games { day.remove_table(TableId(number)) }
  day
}

pub fn set_hours(edit day: Day, person: Int, arrives: TimeOfDay, leaves: TimeOfDay) {
  name = ["Ann", "Bo", "Cy", "Di", "Ed", "Flo", "Gus"].get(person) else "Guest {person}"
  day.put_person(Person { id: PersonId(person), name, arrives, leaves })
}

pub fn set_away(edit day: Day, person: Int) {
  day.put_person(Person { ..day.person(PersonId(person)), is_away: true })
}

// Leaves the people with no time in which to play.
pub fn send_home(edit day: Day, numbers: [Int]) {
  for person in numbers { set_hours(edit day, person, at(8), at(9)) }
}

pub fn set_known_by(edit day: Day, game: Int, known_by: [Int]) {
  day.put_game(Game { ..day.game(GameId(game)), known_by: people(known_by) })
}

// Unless a table is given or there's only one, a game is played at the table that has its number.
pub fn book(
  edit day: Day,
  game: Int,
  start: TimeOfDay,
  seats: (Seats, Seats),
  audience: Audience = :anyone,
  table: Int? = none,
  play_minutes: PlayMinutes = 60,
) -> ignorable SessionId {
  id = SessionId(day.unused_id())
  day.put_session(Session {
    id,
    game: GameId(game),
    table: TableId(table else if day.tables.size == 1 { 0 } else { game }),
    start,
    play_minutes,
    fewest: seats.0,
    most: seats.1,
    audience,
  })

  id
}

pub fn players(plan: Plan, id: SessionId) -> List<PersonId> {
  plan.schedule.sitting(id)?.players else []
}

// Returns each session's players, in order of their starts.
pub fn seating(day: Day) -> List<List<Int>> {
  plan = Plan.of(day)
  day.sessions_in_order().map(session => players(plan, session.id).map(id => Int(id)))
}

pub fn hand_out(day: Day) -> Day { cards.handed_out(Plan.of(day).schedule) }

pub fn next_meeting(day: Day) -> Day { next_day.after(Plan.of(day).schedule) }

// Returns the day's file, as if these people had carried over these minutes.
pub fn saved_with(day: Day, given: [(Int, Int)], received: [(Int, Int)]) -> Text {
  rest = json.encode(day).cut_text(`,"carried":`).0
  "{rest},\"carried\":\{\"given\":{as_object(given)},\"received\":{as_object(received)}}}"
}

// Each debt is a person, and the minutes that they received from `to` at earlier meetings.
pub fn owing(day: Day, debts: [(Int, Int)], to: Int) -> Day {
  json.decode<Day>(saved_with(day, [(to, debts.sum(debt => debt.1))], debts))
}

fn as_object(minutes: [(Int, Int)]) -> Text { json.encode(Map.of(minutes, it => it)) }

// Ann's Azure at 10:00 is for exactly 3, and can't fill. Ann and Cy play Bo's Bramble at 14:00.
pub fn empty_morning() -> Day {
  var day = one_table(3, 2)
  book(edit day, 0, at(10), (3, 3))
  book(edit day, 1, at(14), (2, 2))
  day
}

// Bo, Cy and Di know Azure, but Bo leaves before the second session, so that needs Ed to learn it.
pub fn day_that_needs_ed_taught() -> Day {
  var day = room(5, games: 1)
  set_hours(edit day, 1, at(10), at(14))
  set_known_by(edit day, 0, [1, 2, 3])
  book(edit day, 0, at(13), (3, 3))
  book(edit day, 0, at(16), (3, 3), audience: :experienced)
  day
}

// Ann, Bo and Cy have games, and Di has none. There's one table, and only one possible seating.
// - Bo's Bramble runs 10:00–11:15 for Ann, Cy and Di.
// - Ann's Azure runs 12:00–12:45 for Bo, Cy and Di.
pub fn first_meeting() -> Day {
  var day = room(4)
  for table in [1, 2] { day.remove_table(TableId(table)) }
  book(edit day, 1, at(10), (3, 3), table: 0)
  book(edit day, 0, at(12), (3, 3), play_minutes: 30)
  day
}

// No cards are out yet. Flo leaves at 12:00, and these are asked for.
// - Cy, Di and Ed at Azure, at 10:00 on Left, which is for 2–3 of anyone.
// - Cy and Di at Bramble, at 12:00 on Right, which is for 2 of anyone.
// - Cy and Di at Azure, at 14:00 on Left, which is for 2 who know it.
pub fn requested_day() -> Day {
  var day = room(6, games: 2)
  set_hours(edit day, 5, at(10), at(12))
  for number, name in ["Left", "Right"] { day.put_table(Table { id: TableId(number), name }) }
  for (id, asked_for) in [
    (book(edit day, 0, at(10), (2, 3)), people([2, 3, 4])),
    (book(edit day, 1, at(12), (2, 2)), people([2, 3])),
    (book(edit day, 0, at(14), (2, 2), audience: :experienced), people([2, 3])),
  ] {
    day.put_session(Session { ..day.session(id), asked_for })
  }

  day
}

// The same, with those seats handed out and every request cleared.
pub fn handed_out_day() -> Day {
  day = hand_out(requested_day())
  day.with_sessions(day.sessions.values().map(it => Session { ..it, asked_for: [] }))
}
