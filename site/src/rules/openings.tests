import random
import ./day { Game, GameId, PersonId, TableId }
import ./drawn_days { handed_out_and_changed, likely_audience, odd_day, usual_day }
import ./fixtures { at, book, people, room, set_hours, set_known_by }
import ./sample

test "a time is costly if another table would lose its players" {
  var day = room(3)
  book(edit day, 0, at(10), (2, 2))
  id = book(edit day, 2, at(14), (2, 2), audience: :newcomers)
  session = day.session(id)
  plan = Plan.of(day)
  beside = openings_at(plan, session, at(11))
  expect beside.map(it => (Int(it.session.table), it.is_costly)) == [(2, true), (1, true)]
  after = openings_at(plan, session, at(11, minute: 15))
  expect after.map(it => (Int(it.session.table), it.is_costly))
    == [(2, false), (0, false), (1, false)]
  expect openings_at(plan, session, at(17)) == []
}

fn expect_true_openings(day: Day) {
  plan = Plan.of(day)
  for id, session in day.sessions {
    for opening in starts_to_try(day, session)
        .flat_map(start => openings_at(plan, session, start)) {
      moved = Plan.of(day.with_sessions([opening.session]))
      expect moved.fills(id)
      expect opening.is_costly == plan.schedule.sittings.any(it => not moved.fills(it.session.id))
    }
  }
}

test "each of the sample day's openings does what it says, when the move is made" {
  expect_true_openings(sample.sample_day())
}

test "each opening on a day with odd times does what it says, when the move is made" {
  set_time_limit(5m)
  expect_true_openings(odd_day(u64(each(0..20)), 6, 5))
}

// Makes every move that there is, and returns those that do no harm, in the order that they're
// wanted.
fn harmless_moves(plan: Plan, session: Session) -> List<Session> {
  day = plan.day()
  hours = layout.board_hours(day)
  var ranked = List<((Int, Int, Bool, Int), Session)>()
  for start in hours.start..hours.end by quarter_hour {
    for column, table in day.tables.keys() {
      moved = Session { ..session, start, table }
      filled = Plan.of(day.with_sessions([moved])).schedule.sittings.map(it => it.session.id)
      if filled.has(session.id) and plan.schedule.sittings.all(it => filled.has(it.session.id)) {
        ranked.push((((start - session.start).abs(), start, table != session.table, column), moved))
      }
    }
  }

  ranked.sorted_by(it => it.0).map(it => it.1)
}

fn offered(plan: Plan, session: Session) -> Session? {
  moves_to_try(plan, session).first_where(moved => is_good_move(plan, moved))
}

// Returns how many of the day's offers were of a table that isn't clear.
fn expect_the_best_offers(day: Day) -> Int {
  plan = Plan.of(day)
  var shared = 0
  for session in plan.unfilled() {
    harmless = harmless_moves(plan, session)
    marked =
      harmless.filter(it => openings_at(plan, session, it.start).any(mark => mark.session == it))
    expect offered(plan, session) == (marked + harmless).first()
    if marked.is_empty() and not harmless.is_empty() { shared += 1 }
  }

  shared
}

// Four hours and two tables, with more sessions than fit, and games that most people know.
fn short_day(seed: u64) -> Day {
  var rng = random.new(seed), day = room(5, games: 2)
  for person in 0..5 { set_hours(edit day, person, at(10), at(14)) }
  for game in 0..2 {
    set_known_by(edit day, game, List.filled_by(6, _ => rng.below(5)))
  }

  for _ in 0..5 {
    (start, seats) = (at(10) + 15 * rng.below(13), rng.between(1, 3))
    audience = likely_audience(edit rng, day, 0)
    book(edit day, rng.below(2), start, (seats, seats), audience: audience, table: rng.below(2))
  }

  day
}

test "the best harmless move is offered, a marked one if there is one, whenever there's any" {
  set_time_limit(5m)
  var shared = 0
  for seed in 0..100 { shared += expect_the_best_offers(odd_day(u64(seed), 6, 5)) }
  for seed in 0..10 { shared += expect_the_best_offers(usual_day(u64(seed))) }
  for seed in 0..100 { shared += expect_the_best_offers(short_day(u64(seed))) }
  expect shared >= 10
}

test "while cards are out, the marks are still true and the best move is still offered" {
  set_time_limit(5m)
  for seed in 0..20 {
    day = handed_out_and_changed(short_day(u64(seed)), u64(seed))
    expect_true_openings(day)
    _ = expect_the_best_offers(day)
  }
}

test "of the tables that only seem taken, it's the nearest start, its own table and then the leftmost" {
  var day = room(3)
  for person in 0..3 { set_hours(edit day, person, at(10), at(14)) }
  set_known_by(edit day, 0, [1, 2])
  book(edit day, 0, at(11, minute: 30), (2, 2))
  id = book(edit day, 0, at(11, minute: 30), (2, 2), table: 2)
  for table in 0..3 {
    book(edit day, 1, at(10), (5, 5), table: table, play_minutes: 240)
  }

  session = copy day.session(id)
  expect offered(Plan.of(day), session) == Session { ..session, start: at(10, minute: 30) }

  // Its own table is now in use for the whole day.
  for person in [3, 4] { set_hours(edit day, person, at(10), at(14)) }
  day.put_game(Game { ..day.game(GameId(2)), designer: PersonId(3), known_by: people([4]) })
  book(edit day, 2, at(10), (1, 1), audience: :experienced, play_minutes: 240)
  expect offered(Plan.of(day), session)
    == Session { ..session, start: at(10, minute: 30), table: TableId(0) }
}
