import ./checks { Seat, has_an_implausible_reason, members, wishes }
import ./clock { Span }
import ./day { Day, PersonId, SessionId }
import ./drawn_days { crowded_day, handed_out_and_changed, odd_day, seeds, teaching_day, usual_day }
import ./drawn_days { with_a_few_wishes, with_a_past, with_absences, with_wishes }
import ./fixtures { at, book, people, room, set_hours, set_known_by }
import ./plan { Plan }
import ./shortfall { Shortfall }

test "each session that can't fill has a reason, and holds nobody" {
  var day = room(3)
  full = book(edit day, 0, at(10), (2, 2))
  same_table = book(edit day, 1, at(11), (1, 1), table: 0)
  needed_elsewhere = book(edit day, 2, at(11), (1, 1))
  too_large = book(edit day, 1, at(13), (3, 4))
  too_tight = book(edit day, 1, at(17), (1, 1))
  too_late = book(edit day, 2, at(17, minute: 30), (1, 1))
  plan = Plan.of(day)
  expect plan.shortfalls.get(same_table) == :table_taken(full)
  expect plan.shortfalls.get(needed_elsewhere) == :designer_busy(full)
  expect plan.shortfalls.get(too_large) == :too_few(2)
  expect plan.shortfalls.get(too_tight) == :no_time_to_teach
  expect plan.shortfalls.get(too_late) == :outside_designers_hours
  expect plan.unfilled().size == 5 and plan.ledger.totals() == (150, 150)
}

test "a designer who's asked for at another table is needed there, even for its teaching time" {
  var day = room(5, games: 2)
  set_known_by(edit day, 0, [1, 3])
  first = book(edit day, 0, at(10), (2, 3))
  day.put_session(Session { ..day.session(first), asked_for: people([1]) })
  second = book(edit day, 1, at(11), (5, 5))
  expect Plan.of(day).shortfalls.get(second) == :designer_busy(first)
}

// The rest compare each reason with trying every seating, by a plain model of the rules. It's kept
// apart from Schedule, so that one slip can't change both.
data Played { session: Session, players: List<PersonId>, everyone: List<PersonId>, span: Span }

// Returns the table, if it may follow those that are done.
fn played(
  day: Day,
  done: [Played],
  session: Session,
  players: [PersonId],
  teaching: Int,
) -> Played? {
  game = day.game(session.game)
  newcomers = players.count(person => {
    not game.known_by.has(person)
      and not done.any(it => it.session.game == game.id and it.players.has(person))
  })

  end = session.start + session.play_minutes + if newcomers > 0 { teaching } else { 0 }
  everyone = players + [game.designer]
  is_fit = match session.audience {
    :newcomers => newcomers == players.size
    :experienced => newcomers == 0
    :anyone => true
  }

  are_welcome = players.all(it => {
    it != game.designer
      and not session.left_out.has(it)
      and (not session.is_locked or session.asked_for.has(it))
  })

  are_here = everyone.all(id => {
    person = day.person(id)
    not person.is_away and person.arrives <= session.start and end <= person.leaves
  })

  are_free = done.all(other => {
    other.span.end <= session.start
      or (other.session.table != session.table and not everyone.any(it => other.everyone.has(it)))
  })

  if not (is_fit and are_welcome and are_here and are_free) { return none }
  Played { session, players, everyone, span: Span { start: session.start, end } }
}

// `untimed` is a session at which teaching takes no time.
fn can_seat(day: Day, kept: [Seat], untimed: SessionId?, done: [Played], rest: [Session]) -> Bool {
  session = rest.first() else return true
  teaching = if untimed == session.id { 0 } else { day.game(session.game).teach_minutes }
  everyone = day.people.keys()
  for group in 0..(1 << everyone.size) {
    players = members(group, everyone)
    if not session.fewest <= players.size <= session.most { continue }
    if kept.any(seat => seat.session == session.id and not players.has(seat.person)) { continue }
    table = played(day, done, session, players, teaching) else continue
    if can_seat(day, kept, untimed, done + [table], rest[1..]) { return true }
  }

  false
}

// It keeps the sessions that go ahead, the locks, and the requests that are met.
fn can_add(plan: Plan, session: Session, is_untimed: Bool = false) -> Bool {
  sessions = (plan.schedule.sittings.map(it => it.session) + [session]).sorted_by(
    it => (it.start, Int(it.id))
  )
  untimed = if is_untimed { some(session.id) } else { none }
  can_seat(plan.day(), wishes(plan.schedule), untimed, [], sessions)
}

fn most_players(plan: Plan, session: Session) -> Int {
  for count in reverse 1..=session.most {
    if can_add(plan, Session { ..session, fewest: count, most: count }) { return count }
  }

  0
}

// Only these reasons take a search to check. `has_an_implausible_reason` covers the others.
fn is_exact(plan: Plan, session: Session, shortfall: Shortfall) -> Bool {
  designer = plan.day().game(session.game).designer
  match shortfall {
    :too_few(found) => found == most_players(plan, session)
    :no_time_to_teach => can_add(plan, session, is_untimed: true)
    :designer_busy(other) => {
      there = plan.day().session(other)
      plan.day().game(there.game).designer == designer
        or there.asked_for.has(designer)
        or most_players(plan, session) == 0
    }
    else => true
  }
}

fn inexact_reasons(day: Day) -> List<Shortfall> {
  plan = Plan.of(day)
  plan.shortfalls.keys()
    .filter(id => not is_exact(plan, day.session(id), plan.shortfalls[id]))
    .map(id => plan.shortfalls[id])
}

// The designers leave as their last sessions' play ends, so those have no time to teach.
fn hurried(take day: Day) -> Day {
  for session in day.sessions_in_order() {
    designer = day.game(session.game).designer
    set_hours(edit day, Int(designer), 0, session.span(0).end)
  }

  day
}

fn days(seed: u64) -> List<Day> {
  [
    teaching_day(seed),
    crowded_day(seed, 6, 5),
    hurried(crowded_day(seed, 5, 4)),
    odd_day(seed, 6, 5),
  ].flat_map(day => {
    wished = with_a_few_wishes(day, seed)
    [day, with_a_past(wished, seed), handed_out_and_changed(wished, seed)]
  })
}

test "on 6,000 small days, each count is exact, and teaching or a designer's seat is rightly blamed" {
  set_time_limit(5m)
  expect seeds(500).flat_map(seed => days(seed).flat_map(inexact_reasons).map(it => (seed, it)))
    == []
}

test "on a small day from any seed, each count is exact, and each blame is right" (seed: u64) {
  set_time_limit(5m)
  expect days(seed).flat_map(inexact_reasons) == []
}

test "on 600 larger days, no count is too high, and teaching is still rightly blamed" {
  set_time_limit(5m)
  for seed in seeds(300) {
    for day in [crowded_day(seed, 8, 6), hurried(crowded_day(seed, 7, 6))] {
      plan = Plan.of(day)
      for id, shortfall in plan.shortfalls {
        session = day.session(id)
        if shortfall is :no_time_to_teach { expect can_add(plan, session, is_untimed: true) }
        if shortfall is :too_few(found) and found > 0 {
          expect can_add(plan, Session { ..session, fewest: found, most: found })
        }
      }
    }
  }
}

test "on 4,000 days, the board bears out every reason" {
  set_time_limit(5m)
  expect seeds(1000).filter(it => has_an_implausible_reason(odd_day(it, 8, 10))) == []
  expect seeds(1000)
      .filter(it => has_an_implausible_reason(with_wishes(crowded_day(it, 8, 10), it)))
    == []
  expect seeds(1000).filter(it => has_an_implausible_reason(usual_day(it))) == []
  expect seeds(1000)
      .filter(it => has_an_implausible_reason(with_absences(crowded_day(it, 8, 10), it)))
    == []
}
