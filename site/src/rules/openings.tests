import ./fixtures { at, book, odd_day, room, usual_day }
import ./sample

test "a time is costly if another table would lose its players" {
  var day = room(3)
  book(edit day, 0, at(10), (2, 2))
  id = book(edit day, 2, at(14), (2, 2), audience: :newcomers)
  session = day.session(id)
  plan = Plan.of(day)
  beside = openings_at(plan, session, at(11))
  expect beside.map(it => (Int(it.session.table), it.is_costly)) == [(2, true), (1, true)]
  after = openings_at(plan, session, at(11, minute: 15))
  expect after.map(it => (Int(it.session.table), it.is_costly))
    == [(2, false), (0, false), (1, false)]
  expect openings_at(plan, session, at(17)) == []
}

fn expect_true_openings(day: Day) {
  plan = Plan.of(day)
  for id, session in day.sessions {
    for opening in starts_to_try(day, session)
        .flat_map(start => openings_at(plan, session, start)) {
      moved = Plan.of(day.with_sessions([opening.session]))
      expect moved.fills(id)
      expect opening.is_costly == plan.schedule.sittings.any(it => not moved.fills(it.session.id))
    }
  }
}

test "each of the sample day's openings does what it says, when the move is made" {
  expect_true_openings(sample.sample_day())
}

test "so does each opening on a day with odd times" {
  set_time_limit(5m)
  expect_true_openings(odd_day(u64(each(0..20)), 6, 5))
}

// Makes every move that there is, and returns those that do no harm, in the order that they're
// wanted.
fn harmless_moves(plan: Plan, session: Session) -> List<Session> {
  day = plan.day()
  hours = layout.board_hours(day)
  var ranked = List<((Int, Int, Bool, Int), Session)>()
  for start in hours.start..hours.end by quarter_hour {
    for column, table in day.tables.keys() {
      moved = Session { ..session, start, table }
      filled = Plan.of(day.with_sessions([moved])).schedule.sittings.map(it => it.session.id)
      if filled.has(session.id) and plan.schedule.sittings.all(it => filled.has(it.session.id)) {
        ranked.push((((start - session.start).abs(), start, table != session.table, column), moved))
      }
    }
  }

  ranked.sorted_by(it => it.0).map(it => it.1)
}

fn offered(plan: Plan, session: Session) -> Session? { good_place(plan, session) }

// Returns how many of the day's offers were of a table that isn't clear.
fn expect_the_best_offers(day: Day) -> Int {
  plan = Plan.of(day)
  var shared = 0
  for session in plan.unfilled() {
    harmless = harmless_moves(plan, session)
    marked =
      harmless.filter(it => openings_at(plan, session, it.start).any(mark => mark.session == it))
    expect offered(plan, session) == (marked + harmless).first()
    if marked.is_empty() and not harmless.is_empty() { shared += 1 }
  }

  shared
}

test "the best harmless move is offered, a marked one if there is one, whenever there's any" {
  set_time_limit(5m)
  var shared = 0
  for seed in 0..100 { shared += expect_the_best_offers(odd_day(u64(seed), 6, 5)) }
  for seed in 0..10 { shared += expect_the_best_offers(usual_day(u64(seed))) }
  expect shared >= 10
}
