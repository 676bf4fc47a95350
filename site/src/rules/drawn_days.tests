// Days that are drawn from a seed, and ways to vary them.
import json
import random
import ./clock { Span, midnight }
import ./day { Audience, Color, Day, Game, GameId, Person, PersonId, Session, Table, TableId, Wish }
import ./day { longest_play, longest_teaching, most_seats, shortest_play }
import ./fixtures { at, book, hand_out, people, room, saved_with, set_away, set_hours }
import ./fixtures { set_known_by }
import ./schedule { Schedule }

pub type Headcount = Int where 3 <= it <= 14

pub fn seeds(count: Int) -> List<u64> { List.filled_by(count, seed => u64(seed)) }

// Over half of the people come late or leave early, the games take 10 to 30 minutes to teach, and a
// few people know each.
pub fn club(edit rng: random.Rng, headcount: Int, games: Int) -> Day {
  var day = room(headcount)
  for person in 0..headcount {
    arrives = at(10) + if rng.below(3) == 0 { 30 * rng.between(1, 6) } else { 0 }
    leaves = at(18) - if rng.below(5) < 2 { 30 * rng.between(1, 8) } else { 0 }
    set_hours(edit day, person, arrives, leaves)
  }

  for game in 0..games {
    day.put_game(Game {
      id: GameId(game),
      title: "Game {game}",
      designer: PersonId(game),
      teach_minutes: 5 * rng.between(2, 6),
      color: Color.all[game],
      known_by: people(List.filled_by(rng.below(headcount / 2), _ => rng.below(headcount))),
    })
  }

  day
}

// A game tends to be taught in its first session, and tested in depth in a later one.
pub fn likely_audience(edit rng: random.Rng, day: Day, game: Int) -> Audience {
  if rng.below(2) == 0 { return Audience.all[rng.below(3)] }
  if day.sessions.any((_, it) => it.game == GameId(game)) { :experienced } else { :anyone }
}

// Fourteen people, eight games, and up to 15 sessions, one after another on three tables.
pub fn usual_day(seed: u64) -> Day {
  var rng = random.new(seed)
  var day = club(edit rng, 14, 8), free_from = [at(10); 3]
  for number in 0..15 {
    (table, minutes) = (number % 3, 15 * rng.between(2, 6))
    wanted = Span { start: free_from[table], end: free_from[table] + minutes }
    games = day.games.values().filter(it => is_designer_free(day, it, wanted))
    game = rng.choice(games.map(it => Int(it.id))) else continue
    fewest = rng.between(2, 4)
    id = book(
      edit day,
      game,
      free_from[table],
      (fewest, fewest + rng.below(3)),
      audience: likely_audience(edit rng, day, game),
      table: table,
      play_minutes: minutes,
    )

    // The host leaves time for teaching, more often than not.
    session = day.session(id)
    span = if rng.below(4) == 0 { session.span(0) } else { day.longest_span(session) }
    free_from[table] = span.end.ceil_div(15) * 15
  }

  day
}

fn is_designer_free(day: Day, game: Game, span: Span) -> Bool {
  day.person(game.designer).hours().covers(span)
    and not day.sessions.any((_, it) => it.game == game.id and it.span(0).overlaps(span))
}

// The sessions are crowded into a few hours, so that they compete for people and tables.
pub fn crowded_day(seed: u64, headcount: Int, session_count: Int) -> Day {
  var rng = random.new(seed), day = room(headcount)
  for person in 0..headcount {
    if rng.below(3) > 0 { continue }
    set_hours(edit day, person, at(10 + rng.below(3)), at(13 + rng.below(3)))
  }

  for game in 0..3 {
    set_known_by(edit day, game, List.filled_by(rng.below(headcount), _ => rng.below(headcount)))
  }

  for _ in 0..session_count {
    fewest = 1 + rng.below(3)
    seats = (fewest, fewest + rng.below(3))
    (game, table, audience) = (rng.below(3), rng.below(3), Audience.all[rng.below(3)])
    book(edit day, game, at(10) + 15 * rng.below(20), seats, audience: audience, table: table)
  }

  day
}

// Up to six people and five sessions, spread out so that a game can be taught and then tested.
pub fn teaching_day(seed: u64) -> Day {
  var rng = random.new(seed)
  (headcount, games) = (rng.between(4, 6), rng.between(1, 3))
  var day = club(edit rng, headcount, games)
  for start in List.filled_by(rng.between(3, 5), _ => at(10) + 15 * rng.below(28)).sorted() {
    (game, fewest, minutes) = (rng.below(games), rng.between(1, 3), 15 * rng.between(2, 6))
    seats = (fewest, fewest + rng.below(4) / 3)
    audience = likely_audience(edit rng, day, game)
    book(edit day, game, start, seats, audience: audience, play_minutes: minutes)
  }

  day
}

// Takes its times from all that a day may have: any hours, to the minute, 1 to 60 minutes of
// teaching and 15 to 480 of play. Many sessions start, and many people leave, just as another
// session ends, where a minute or a lesson decides who can play.
pub fn odd_day(seed: u64, headcount: Int, session_count: Int) -> Day {
  var rng = random.new(seed), day = club(edit rng, headcount, 3)
  for game in day.games.values() {
    day.put_game(Game { ..game, teach_minutes: odd_length(edit rng, 1, longest_teaching) })
  }

  var edges: List<Int> = [0]
  for _ in 0..session_count {
    edge = if rng.below(3) == 0 { rng.below(midnight) } else { edges[rng.below(edges.size)] }
    (game, fewest) = (rng.below(3), rng.between(1, min(headcount / 2, most_seats)))
    id = book(
      edit day,
      game,
      min((edge + 14 * rng.below(2)) / 15 * 15, at(23, minute: 45)),
      (fewest, min(fewest + rng.below(3), most_seats)),
      audience: likely_audience(edit rng, day, game),
      table: rng.below(3),
      play_minutes: odd_length(edit rng, shortest_play, longest_play),
    )

    edges += [day.session(id).span(0).end, day.longest_span(day.session(id)).end]
  }

  for person in 0..headcount {
    times = List.filled_by(2, _ => edges[rng.below(edges.size)] + rng.between(-1, 1)).sorted()
    arrives = if rng.below(4) == 0 { times[0].clamp(0, midnight - 1) } else { 0 }
    leaves = if rng.below(3) == 0 { times[1].clamp(arrives + 1, midnight) } else { midnight }
    set_hours(edit day, person, arrives, leaves)
  }

  day
}

// It leans toward the two limits, and toward a minute either side of a quarter hour.
fn odd_length(edit rng: random.Rng, shortest: Int, longest: Int) -> Int {
  match rng.below(6) {
    0 => shortest
    1 => longest
    2 | 3 => rng.between(shortest, longest)
    else => (15 * rng.between(1, 4) + rng.between(-1, 1)).clamp(shortest, longest)
  }
}

// Sixty people and sixty sessions, which is more than they can fill.
pub fn convention() -> Day {
  var rng = random.new(1), day = room(60)
  for person in 30..60 {
    set_hours(edit day, person, at(10 + rng.below(3)), at(14 + rng.below(5)))
  }

  for table in 0..12 {
    day.put_table(Table { id: TableId(table), name: "Table {table}" })
  }

  for game in 0..24 {
    day.put_game(Game {
      id: GameId(game),
      title: "Game {game}",
      designer: PersonId(game),
      teach_minutes: 15,
      color: Color.all[game % Color.all.size],
      known_by: people(List.filled_by(5, _ => rng.below(60))),
    })
  }

  for number in 0..60 {
    start = at(10) + number / 12 * 90 + 15 * rng.below(2)
    book(
      edit day,
      number % 24,
      start,
      (4, 5),
      audience: Audience.all[rng.below(3)],
      table: number % 12,
    )
  }

  day
}

// Each session can take many more players than it needs.
pub fn roomy(day: Day) -> Day {
  day.with_sessions(day.sessions.values().map(it => Session { ..it, fewest: 1, most: it.most + 2 }))
}

// Seats people at random, and has each session need no more than it got. So all can go ahead.
pub fn cut_to_a_seating(take day: Day, seed: u64) -> Day {
  sessions = day.sessions_in_order()
  var rng = random.new(seed)
  var schedule = Schedule(day.with_sessions(sessions.map(it => Session { ..it, fewest: 1 })))
  for session in sessions {
    var players = List<PersonId>()
    for person in rng.sample(day.people.keys(), day.people.size) {
      if players.size == session.fewest { break }
      var trial = copy schedule
      if trial.seat(session.id, players + [person]) { players.push(person) }
    }

    if schedule.seat(session.id, players) {
      day.put_session(Session { ..session, fewest: players.size })
    } else {
      day.remove_session(session.id)
    }
  }

  day
}

pub fn with_wishes(take day: Day, seed: u64) -> Day {
  var rng = random.new(seed)
  for id in day.sessions.keys() {
    var session = Session { ..day.session(id), is_locked: rng.below(5) == 0 }
    for person in day.people.keys() {
      if rng.below(2) == 0 { session.set_wish(person, Wish.all[rng.below(3)]) }
    }

    day.put_session(session)
  }

  day
}

pub fn with_a_few_wishes(take day: Day, seed: u64) -> Day {
  var rng = random.new(seed)
  day.with_sessions(rng.sample(with_wishes(day, seed).sessions.values(), 2))
}

// One or two are away, who may be designers, or be asked for or locked in.
pub fn with_absences(take day: Day, seed: u64) -> Day {
  var rng = random.new(seed)
  for _ in 0..rng.between(1, 2) { set_away(edit day, rng.below(day.people.size)) }
  day
}

// Gives everyone up to 1,500 carried minutes each way, which is what a few meetings would.
pub fn with_a_past(day: Day, seed: u64) -> Day {
  var rng = random.new(seed +% 2)
  ids = day.people.keys().map(id => Int(id))
  given = ids.map(id => (id, rng.below(1500)))
  var takers = copy ids
  rng.shuffle(edit takers)
  received = List.filled_by(ids.size, at => (takers[at], given[at].1))
  json.decode<Day>(saved_with(day, given, received))
}

// Makes one of the changes that a host might, after the cards are out. It keeps a small day small.
pub fn upset(edit day: Day, edit rng: random.Rng) {
  var person = copy (rng.choice(day.people.values()) else return)
  var game = copy (rng.choice(day.games.values()) else return)
  var session = copy (rng.choice(day.sessions.values()) else return)
  (id, fewest) = (day.unused_id(), rng.between(1, 3))
  start = (session.start + 15 * rng.between(-6, 6)).clamp(0, at(23, minute: 45))
  time = rng.between(person.arrives, person.leaves - 1)
  match rng.below(18) {
    0 | 1 => person.is_away = not person.is_away
    2 => person.arrives = time
    3 => person.leaves = time + 1
    4 if day.people.size != 6 => person = Person { ..person, id: PersonId(id), is_away: false }
    4 | 5 => return day.remove_person(person.id)
    6 | 7 => session.start = start
    8 => session.play_minutes = 15 * rng.between(1, 8)
    9 => session = Session { ..session, fewest, most: fewest + rng.below(3) }
    10 => session.audience = Audience.all[rng.below(3)]
    11 => session.game = game.id
    12 => session.set_wish(person.id, :ask_for)
    13 => session.set_wish(person.id, Wish.all[rng.below(3)])
    14 => game.designer = person.id
    15 => game.known_by.push(person.id)
    else => {
      if day.sessions.size == 5 { day.remove_session(session.id) }
      (table, audience) = (rng.below(day.tables.size), Audience.all[rng.below(3)])
      book(edit day, Int(game.id), start, (fewest, fewest + 1), audience: audience, table: table)
      return
    }
  }

  day.put_person(person)
  day.put_game(game)
  day.put_session(session)
}

// Hands the day's cards out, and then makes one to three changes.
pub fn handed_out_and_changed(day: Day, seed: u64) -> Day {
  var rng = random.new(seed +% 1), changed = day

  // Now and then someone comes who was to be away, and so has no card.
  latecomer = day.people.values()[rng.below(day.people.size)]
  if rng.below(4) == 0 { changed.put_person(Person { ..latecomer, is_away: true }) }
  changed = hand_out(changed)
  changed.put_person(latecomer)
  for _ in 0..rng.between(1, 3) { upset(edit changed, edit rng) }
  changed
}

// Hands out the cards with some people away, and with only the first-impression tests and a few
// other sessions. The rest then come, so there are new seats to give and spare ones to take.
pub fn handed_out_early(day: Day, seed: u64) -> Day {
  var rng = random.new(seed), early = day
  for person in rng.sample(day.people.values(), day.people.size / 3) {
    early.put_person(Person { ..person, is_away: true })
  }

  for id, session in day.sessions {
    if session.audience is not :newcomers and rng.below(2) == 0 { early.remove_session(id) }
  }

  early = hand_out(early)
  for _, person in day.people { early.put_person(person) }
  early.with_sessions(day.sessions.values())
}

pub fn small_changed_days(seed: u64) -> List<Day> {
  [teaching_day(seed), crowded_day(seed, 6, 5), odd_day(seed, 5, 5)]
    .flat_map(day => [day, with_a_few_wishes(day, seed)])
    .map(day => handed_out_and_changed(day, seed))
}

pub fn small_days_with_latecomers(seed: u64) -> List<Day> {
  [teaching_day(seed), crowded_day(seed, 6, 5)]
    .flat_map(day => [day, roomy(day)])
    .map(day => handed_out_early(day, seed))
}
