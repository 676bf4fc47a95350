import ./fixtures { at, book, odd_day, room }
import ./sample

test "a time is costly if another table would lose its players" {
  var day = room(3)
  book(edit day, 0, at(10), (2, 2))
  id = book(edit day, 2, at(14), (2, 2), audience: :newcomers)
  session = day.session(id)
  plan = Plan.of(day)
  beside = openings_at(plan, session, at(11))
  expect beside.map(it => (Int(it.session.table), it.is_costly)) == [(2, true), (1, true)]
  after = openings_at(plan, session, at(11, minute: 15))
  expect after.map(it => (Int(it.session.table), it.is_costly))
    == [(2, false), (0, false), (1, false)]
  expect openings_at(plan, session, at(17)) == []
}

fn expect_true_openings(day: Day) {
  plan = Plan.of(day)
  for id, session in day.sessions {
    for opening in starts_to_try(day, session)
        .flat_map(start => openings_at(plan, session, start)) {
      moved = Plan.of(day.with_sessions([opening.session]))
      expect moved.fills(id)
      expect opening.is_costly == plan.schedule.sittings.any(it => not moved.fills(it.session.id))
    }
  }
}

test "each of the sample day's openings does what it says, when the move is made" {
  expect_true_openings(sample.sample_day())
}

test "so does each opening on a day with odd times" {
  set_time_limit(5m)
  expect_true_openings(odd_day(u64(each(0..20)), 6, 5))
}
