// Short ways to write a day in a test.
import random
import ./day { Audience, Color, Day, Game, GameId, Person, PersonId, PlayMinutes, Seats, Session }
import ./day { SessionId, Table, TableId }
import ./clock { Span, TimeOfDay }

pub fn at(hour: Int, minute: Int = 0) -> TimeOfDay { hour * 60 + minute }

pub fn people(numbers: [Int]) -> List<PersonId> { numbers.map(number => PersonId(number)) }

// People 0, 1 and 2 designed games 0, 1 and 2, which take 15 minutes to teach. There's a table for
// each game, and everyone stays from 10:00 to 18:00.
pub fn room(headcount: Int, games: Int = 3) -> Day {
  var day = Day("Test day")
  for number in 0..headcount { set_hours(edit day, number, at(10), at(18)) }
  for number in 0..games {
    day.put_table(Table { id: TableId(number), name: "Table {number}" })
    day.put_game(Game {
      id: GameId(number),
      title: ["Azure", "Bramble", "Comet"][number],
      designer: PersonId(number),
      teach_minutes: 15,
      color: :blue,
    })
  }

  day
}

pub fn set_hours(edit day: Day, person: Int, arrives: TimeOfDay, leaves: TimeOfDay) {
  name = ["Ann", "Bo", "Cy", "Di", "Ed", "Flo", "Gus"].get(person) else "Guest {person}"
  day.put_person(Person { id: PersonId(person), name, arrives, leaves })
}

pub fn set_known_by(edit day: Day, game: Int, known_by: [Int]) {
  day.put_game(Game { ..day.game(GameId(game)), known_by: people(known_by) })
}

// Unless a table is given, each game is played at the table that has its number.
pub fn book(
  edit day: Day,
  game: Int,
  start: TimeOfDay,
  seats: (Seats, Seats),
  audience: Audience = :anyone,
  table: Int? = none,
  play_minutes: PlayMinutes = 60,
) -> ignorable SessionId {
  id = SessionId(day.unused_id())
  day.put_session(Session {
    id,
    game: GameId(game),
    table: TableId(table else game),
    start,
    play_minutes,
    fewest: seats.0,
    most: seats.1,
    audience,
  })

  id
}

// Over half of the people come late or leave early, the games take 10 to 30 minutes to teach, and a
// few people know each.
pub fn club(edit rng: random.Rng, headcount: Int, games: Int) -> Day {
  var day = room(headcount)
  for person in 0..headcount {
    arrives = at(10) + if rng.below(3) == 0 { 30 * rng.between(1, 6) } else { 0 }
    leaves = at(18) - if rng.below(5) < 2 { 30 * rng.between(1, 8) } else { 0 }
    set_hours(edit day, person, arrives, leaves)
  }

  for game in 0..games {
    day.put_game(Game {
      id: GameId(game),
      title: "Game {game}",
      designer: PersonId(game),
      teach_minutes: 5 * rng.between(2, 6),
      color: Color.all[game],
      known_by: people(List.filled_by(rng.below(headcount / 2), _ => rng.below(headcount))),
    })
  }

  day
}

// A game tends to be taught in its first session, and tested in depth in a later one.
pub fn likely_audience(edit rng: random.Rng, day: Day, game: Int) -> Audience {
  if rng.below(2) == 0 { return Audience.all[rng.below(3)] }
  if day.sessions.any((_, it) => it.game == GameId(game)) { :experienced } else { :anyone }
}

// Fourteen people, eight games, and up to 15 sessions, one after another on three tables.
pub fn usual_day(seed: u64) -> Day {
  var rng = random.new(seed)
  var day = club(edit rng, 14, 8), free_from = [at(10); 3]
  for number in 0..15 {
    (table, minutes) = (number % 3, 15 * rng.between(2, 6))
    wanted = Span { start: free_from[table], end: free_from[table] + minutes }
    games = day.games.values().filter(it => is_designer_free(day, it, wanted))
    game = rng.choice(games.map(it => Int(it.id))) else continue
    fewest = rng.between(2, 4)
    id = book(
      edit day,
      game,
      free_from[table],
      (fewest, fewest + rng.below(3)),
      audience: likely_audience(edit rng, day, game),
      table: table,
      play_minutes: minutes,
    )

    // The host leaves time for teaching, more often than not.
    session = day.session(id)
    span = if rng.below(4) == 0 { session.span(0) } else { day.longest_span(session) }
    free_from[table] = span.end.ceil_div(15) * 15
  }

  day
}

fn is_designer_free(day: Day, game: Game, span: Span) -> Bool {
  day.person(game.designer).hours().covers(span)
    and not day.sessions.any((_, it) => it.game == game.id and it.span(0).overlaps(span))
}

// Sixty people and sixty sessions, which is more than they can fill.
pub fn convention() -> Day {
  var rng = random.new(1), day = room(60)
  for person in 30..60 {
    set_hours(edit day, person, at(10 + rng.below(3)), at(14 + rng.below(5)))
  }

  for table in 0..12 {
    day.put_table(Table { id: TableId(table), name: "Table {table}" })
  }

  for game in 0..24 {
    day.put_game(Game {
      id: GameId(game),
      title: "Game {game}",
      designer: PersonId(game),
      teach_minutes: 15,
      color: Color.all[game % Color.all.size],
      known_by: people(List.filled_by(5, _ => rng.below(60))),
    })
  }

  for number in 0..60 {
    start = at(10) + number / 12 * 90 + 15 * rng.below(2)
    book(
      edit day,
      number % 24,
      start,
      (4, 5),
      audience: Audience.all[rng.below(3)],
      table: number % 12,
    )
  }

  day
}
