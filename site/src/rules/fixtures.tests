// Short ways to write a day in a test.
import json
import random
import ./day { Audience, Color, Day, Game, GameId, Person, PersonId, PlayMinutes, Seats, Session }
import ./day {
  SessionId, Table, TableId, Wish, longest_play, longest_teaching, most_seats, shortest_play,
}
import ./cards
import ./clock { Span, TimeOfDay, midnight }
import ./next_day
import ./plan { Plan }

pub fn at(hour: Int, minute: Int = 0) -> TimeOfDay { hour * 60 + minute }

pub fn people(numbers: [Int]) -> List<PersonId> { numbers.map(number => PersonId(number)) }

// People 0, 1 and 2 designed games 0, 1 and 2, which take 15 minutes to teach. There's a table for
// each game, and everyone stays from 10:00 to 18:00.
pub fn room(headcount: Int, games: Int = 3) -> Day {
  var day = Day("Test day")
  for number in 0..headcount { set_hours(edit day, number, at(10), at(18)) }
  for number in 0..games {
    day.put_table(Table { id: TableId(number), name: "Table {number}" })
    day.put_game(Game {
      id: GameId(number),
      title: ["Azure", "Bramble", "Comet"][number],
      designer: PersonId(number),
      teach_minutes: 15,
      color: :blue,
    })
  }

  day
}

// The same people and games, but there's one table, and everyone leaves at 17:00.
pub fn one_table(headcount: Int, games: Int) -> Day {
  var day = room(headcount, games: games)
  for number in 0..headcount { set_hours(edit day, number, at(10), at(17)) }
  for number in 1..games { day.remove_table(TableId(number)) }
  day
}

pub fn set_hours(edit day: Day, person: Int, arrives: TimeOfDay, leaves: TimeOfDay) {
  name = ["Ann", "Bo", "Cy", "Di", "Ed", "Flo", "Gus"].get(person) else "Guest {person}"
  day.put_person(Person { id: PersonId(person), name, arrives, leaves })
}

pub fn set_away(edit day: Day, person: Int) {
  day.put_person(Person { ..day.person(PersonId(person)), is_away: true })
}

pub fn set_known_by(edit day: Day, game: Int, known_by: [Int]) {
  day.put_game(Game { ..day.game(GameId(game)), known_by: people(known_by) })
}

// Unless a table is given or there's only one, a game is played at the table that has its number.
pub fn book(
  edit day: Day,
  game: Int,
  start: TimeOfDay,
  seats: (Seats, Seats),
  audience: Audience = :anyone,
  table: Int? = none,
  play_minutes: PlayMinutes = 60,
) -> ignorable SessionId {
  id = SessionId(day.unused_id())
  day.put_session(Session {
    id,
    game: GameId(game),
    table: TableId(table else if day.tables.size == 1 { 0 } else { game }),
    start,
    play_minutes,
    fewest: seats.0,
    most: seats.1,
    audience,
  })

  id
}

pub fn hand_out(day: Day) -> Day { cards.handed_out(Plan.of(day).schedule) }

pub fn next_meeting(day: Day) -> Day { next_day.after(Plan.of(day).schedule) }

// Returns the day's file, as if these people had carried over these minutes.
pub fn saved_with(day: Day, given: [(Int, Int)], received: [(Int, Int)]) -> Text {
  rest = json.encode(day).cut_text(`,"carried":`).0
  "{rest},\"carried\":\{\"given\":{as_object(given)},\"received\":{as_object(received)}}}"
}

// Each debt is a person, and the minutes that they received from `to` at earlier meetings.
pub fn owing(day: Day, debts: [(Int, Int)], to: Int) -> Day {
  json.decode<Day>(saved_with(day, [(to, debts.sum(debt => debt.1))], debts))
}

// Gives everyone up to 1,500 carried minutes each way, which is what a few meetings would.
pub fn with_a_past(day: Day, seed: u64) -> Day {
  var rng = random.new(seed +% 2)
  ids = day.people.keys().map(id => Int(id))
  given = ids.map(id => (id, rng.below(1500)))
  var takers = copy ids
  rng.shuffle(edit takers)
  received = List.filled_by(ids.size, at => (takers[at], given[at].1))
  json.decode<Day>(saved_with(day, given, received))
}

fn as_object(minutes: [(Int, Int)]) -> Text { json.encode(Map.of(minutes, it => it)) }

// Ann's Azure at 10:00 is for exactly 3, and can't fill. Ann and Cy play Bo's Bramble at 14:00.
pub fn empty_morning() -> Day {
  var day = one_table(3, 2)
  book(edit day, 0, at(10), (3, 3))
  book(edit day, 1, at(14), (2, 2))
  day
}

// Ann, Bo and Cy have games, and Di has none. There's one table, and only one possible seating.
// - Bo's Bramble runs 10:00–11:15 for Ann, Cy and Di.
// - Ann's Azure runs 12:00–12:45 for Bo, Cy and Di.
pub fn first_meeting() -> Day {
  var day = room(4)
  for table in [1, 2] { day.remove_table(TableId(table)) }
  book(edit day, 1, at(10), (3, 3), table: 0)
  book(edit day, 0, at(12), (3, 3), play_minutes: 30)
  day
}

// The ticket's day, before its cards are out. Flo leaves at 12:00, and these are asked for.
// - Cy, Di and Ed at Azure, at 10:00 on Left, which is for 2–3 of anyone.
// - Cy and Di at Bramble, at 12:00 on Right, which is for 2 of anyone.
// - Cy and Di at Azure, at 14:00 on Left, which is for 2 who know it.
pub fn requested_day() -> Day {
  var day = room(6, games: 2)
  set_hours(edit day, 5, at(10), at(12))
  for number, name in ["Left", "Right"] { day.put_table(Table { id: TableId(number), name }) }
  for (id, asked_for) in [
    (book(edit day, 0, at(10), (2, 3)), people([2, 3, 4])),
    (book(edit day, 1, at(12), (2, 2)), people([2, 3])),
    (book(edit day, 0, at(14), (2, 2), audience: :experienced), people([2, 3])),
  ] {
    day.put_session(Session { ..day.session(id), asked_for })
  }

  day
}

// The same, with those seats handed out and every request cleared.
pub fn handed_out_day() -> Day {
  day = hand_out(requested_day())
  day.with_sessions(day.sessions.values().map(it => Session { ..it, asked_for: [] }))
}

// Over half of the people come late or leave early, the games take 10 to 30 minutes to teach, and a
// few people know each.
pub fn club(edit rng: random.Rng, headcount: Int, games: Int) -> Day {
  var day = room(headcount)
  for person in 0..headcount {
    arrives = at(10) + if rng.below(3) == 0 { 30 * rng.between(1, 6) } else { 0 }
    leaves = at(18) - if rng.below(5) < 2 { 30 * rng.between(1, 8) } else { 0 }
    set_hours(edit day, person, arrives, leaves)
  }

  for game in 0..games {
    day.put_game(Game {
      id: GameId(game),
      title: "Game {game}",
      designer: PersonId(game),
      teach_minutes: 5 * rng.between(2, 6),
      color: Color.all[game],
      known_by: people(List.filled_by(rng.below(headcount / 2), _ => rng.below(headcount))),
    })
  }

  day
}

// A game tends to be taught in its first session, and tested in depth in a later one.
pub fn likely_audience(edit rng: random.Rng, day: Day, game: Int) -> Audience {
  if rng.below(2) == 0 { return Audience.all[rng.below(3)] }
  if day.sessions.any((_, it) => it.game == GameId(game)) { :experienced } else { :anyone }
}

// Fourteen people, eight games, and up to 15 sessions, one after another on three tables.
pub fn usual_day(seed: u64) -> Day {
  var rng = random.new(seed)
  var day = club(edit rng, 14, 8), free_from = [at(10); 3]
  for number in 0..15 {
    (table, minutes) = (number % 3, 15 * rng.between(2, 6))
    wanted = Span { start: free_from[table], end: free_from[table] + minutes }
    games = day.games.values().filter(it => is_designer_free(day, it, wanted))
    game = rng.choice(games.map(it => Int(it.id))) else continue
    fewest = rng.between(2, 4)
    id = book(
      edit day,
      game,
      free_from[table],
      (fewest, fewest + rng.below(3)),
      audience: likely_audience(edit rng, day, game),
      table: table,
      play_minutes: minutes,
    )

    // The host leaves time for teaching, more often than not.
    session = day.session(id)
    span = if rng.below(4) == 0 { session.span(0) } else { day.longest_span(session) }
    free_from[table] = span.end.ceil_div(15) * 15
  }

  day
}

fn is_designer_free(day: Day, game: Game, span: Span) -> Bool {
  day.person(game.designer).hours().covers(span)
    and not day.sessions.any((_, it) => it.game == game.id and it.span(0).overlaps(span))
}

// Takes its times from all that a day may have: any hours, to the minute, 1 to 60 minutes of
// teaching and 15 to 480 of play. Many sessions start, and many people leave, just as another
// session ends, where a minute or a lesson decides who can play.
pub fn odd_day(seed: u64, headcount: Int, session_count: Int) -> Day {
  var rng = random.new(seed), day = club(edit rng, headcount, 3)
  for game in day.games.values() {
    day.put_game(Game { ..game, teach_minutes: odd_length(edit rng, 1, longest_teaching) })
  }

  var edges: List<Int> = [0]
  for _ in 0..session_count {
    edge = if rng.below(3) == 0 { rng.below(midnight) } else { edges[rng.below(edges.size)] }
    (game, fewest) = (rng.below(3), rng.between(1, min(headcount / 2, most_seats)))
    id = book(
      edit day,
      game,
      min((edge + 14 * rng.below(2)) / 15 * 15, at(23, minute: 45)),
      (fewest, min(fewest + rng.below(3), most_seats)),
      audience: likely_audience(edit rng, day, game),
      table: rng.below(3),
      play_minutes: odd_length(edit rng, shortest_play, longest_play),
    )

    edges += [day.session(id).span(0).end, day.longest_span(day.session(id)).end]
  }

  for person in 0..headcount {
    times = List.filled_by(2, _ => edges[rng.below(edges.size)] + rng.between(-1, 1)).sorted()
    arrives = if rng.below(4) == 0 { times[0].clamp(0, midnight - 1) } else { 0 }
    leaves = if rng.below(3) == 0 { times[1].clamp(arrives + 1, midnight) } else { midnight }
    set_hours(edit day, person, arrives, leaves)
  }

  day
}

// It leans toward the two limits, and toward a minute either side of a quarter hour.
fn odd_length(edit rng: random.Rng, shortest: Int, longest: Int) -> Int {
  match rng.below(6) {
    0 => shortest
    1 => longest
    2 | 3 => rng.between(shortest, longest)
    else => (15 * rng.between(1, 4) + rng.between(-1, 1)).clamp(shortest, longest)
  }
}

// Each session can take many more players than it needs.
pub fn roomy(day: Day) -> Day {
  day.with_sessions(day.sessions.values().map(it => Session { ..it, fewest: 1, most: it.most + 2 }))
}

// Sixty people and sixty sessions, which is more than they can fill.
pub fn convention() -> Day {
  var rng = random.new(1), day = room(60)
  for person in 30..60 {
    set_hours(edit day, person, at(10 + rng.below(3)), at(14 + rng.below(5)))
  }

  for table in 0..12 {
    day.put_table(Table { id: TableId(table), name: "Table {table}" })
  }

  for game in 0..24 {
    day.put_game(Game {
      id: GameId(game),
      title: "Game {game}",
      designer: PersonId(game),
      teach_minutes: 15,
      color: Color.all[game % Color.all.size],
      known_by: people(List.filled_by(5, _ => rng.below(60))),
    })
  }

  for number in 0..60 {
    start = at(10) + number / 12 * 90 + 15 * rng.below(2)
    book(
      edit day,
      number % 24,
      start,
      (4, 5),
      audience: Audience.all[rng.below(3)],
      table: number % 12,
    )
  }

  day
}

// Makes one of the changes that a host might, after the cards are out. It keeps a small day small.
pub fn upset(edit day: Day, edit rng: random.Rng) {
  var person = copy (rng.choice(day.people.values()) else return)
  var game = copy (rng.choice(day.games.values()) else return)
  var session = copy (rng.choice(day.sessions.values()) else return)
  (id, fewest) = (day.unused_id(), rng.between(1, 3))
  start = (session.start + 15 * rng.between(-6, 6)).clamp(0, at(23, minute: 45))
  time = rng.between(person.arrives, person.leaves - 1)
  match rng.below(18) {
    0 | 1 => person.is_away = not person.is_away
    2 => person.arrives = time
    3 => person.leaves = time + 1
    4 if day.people.size != 6 => person = Person { ..person, id: PersonId(id), is_away: false }
    4 | 5 => return day.remove_person(person.id)
    6 | 7 => session.start = start
    8 => session.play_minutes = 15 * rng.between(1, 8)
    9 => session = Session { ..session, fewest, most: fewest + rng.below(3) }
    10 => session.audience = Audience.all[rng.below(3)]
    11 => session.game = game.id
    12 => session.set_wish(person.id, :ask_for)
    13 => session.set_wish(person.id, Wish.all[rng.below(3)])
    14 => game.designer = person.id
    15 => game.known_by.push(person.id)
    else => {
      if day.sessions.size == 5 { day.remove_session(session.id) }
      (table, audience) = (rng.below(day.tables.size), Audience.all[rng.below(3)])
      book(edit day, Int(game.id), start, (fewest, fewest + 1), audience: audience, table: table)
      return
    }
  }

  day.put_person(person)
  day.put_game(game)
  day.put_session(session)
}

// Hands the day's cards out, and then makes one to three changes.
pub fn handed_out_and_changed(day: Day, seed: u64) -> Day {
  var rng = random.new(seed +% 1), changed = day

  // Now and then someone comes who was to be away, and so has no card.
  latecomer = day.people.values()[rng.below(day.people.size)]
  if rng.below(4) == 0 { changed.put_person(Person { ..latecomer, is_away: true }) }
  changed = hand_out(changed)
  changed.put_person(latecomer)
  for _ in 0..rng.between(1, 3) { upset(edit changed, edit rng) }
  changed
}
