// What a lock takes in and keeps. ../locking.tests has the same from the host's side.
import random
import ./checks { can_be_locked }
import ./day { PersonId }
import ./drawn_days { Headcount, crowded_day, handed_out_and_changed, odd_day, seeds }
import ./drawn_days { small_changed_days, upset, usual_day, with_absences, with_wishes }
import ./fixtures { at, book, people, players, room, seating, send_home, set_away, set_hours }
import ./fixtures { set_known_by }
import ./plan { Plan }

test "a locked session chooses first, even if its players learn the game at one that isn't" {
  var day = room(5)
  book(edit day, 0, at(10), (1, 1))
  var locked = copy day.session(book(edit day, 0, at(14), (each(1, 2), 2), audience: :experienced))
  set_known_by(edit day, 0, [3])
  locked.lock(people([3, 4]))

  // Only Ed could fill this, and he's locked in.
  book(edit day, 1, at(14), (1, 1), audience: :newcomers)
  set_known_by(edit day, 1, [2, 3])
  expect seating(day.with_sessions([locked])) == [[4], [3, 4], []]
}

test "a session that wins a locked one no player waits for its turn" {
  var day = room(5)
  send_home(edit day, [4])
  book(edit day, 0, at(10), (1, 1))
  book(edit day, 1, at(10), (1, 1), audience: :newcomers, table: 0)
  var locked = copy day.session(book(edit day, 0, at(14), (1, 2)))
  locked.lock(people([3, 4]))
  expect seating(day.with_sessions([locked])) is [[], [_], [3]]
}

test "a lock that can't be kept whole doesn't take a player from one that can" {
  var day = room(5)
  var overfull = copy day.session(book(edit day, 0, at(10), (1, 1)))
  var whole = copy day.session(book(edit day, 1, at(10, minute: 30), (1, 1)))
  overfull.lock(people([3, 4]))
  whole.lock(people([3]))
  expect seating(day.with_sessions([overfull, whole])) == [[4], [3]]
}

test "of two locked sessions that need the same player, the earlier has them" {
  var day = room(5)
  var later = copy day.session(book(edit day, 1, at(10, minute: 30), (1, 2)))
  var earlier = copy day.session(book(edit day, 0, at(10), (1, 1)))
  later.lock(people([3, 4]))
  earlier.lock(people([3]))
  expect seating(day.with_sessions([earlier, later])) == [[3], [4]]
}

test "of two locks that clash, the later wins while the earlier needs a lesson that isn't locked" {
  var day = room(5)
  var lesson = copy day.session(book(edit day, 0, at(10), (1, 1)))
  var earlier = copy day.session(book(edit day, 0, at(13), (1, 1), audience: :experienced))
  var later = copy day.session(book(edit day, 1, at(13, minute: 30), (1, 1)))
  lesson.lock(people([3]))
  earlier.lock(people([3]))
  later.lock(people([3]))
  expect seating(day.with_sessions([earlier, later])) is [[_], [], [3]]
  expect seating(day.with_sessions([lesson, earlier, later])) == [[3], [3], []]
}

test "someone who's away stays in a lock that a later one takes in, though their seat is taken" {
  var day = room(4, games: 1)
  var morning = copy day.session(book(edit day, 0, at(10), (2, 2)))
  morning.lock(people([1, 2, 3]))
  var later = copy day.session(book(edit day, 0, at(14), (1, 1)))
  later.lock(people([2]))
  set_away(edit day, 1)
  saved = Plan.of(day.with_sessions([morning])).with_lock(later)
  expect saved.session(morning.id).asked_for == people([2, 3, 1])
}

test "a locked morning stays as it is when the afternoon goes" (seed: u64, headcount: Headcount) {
  var day = crowded_day(seed, headcount, 10)
  morning = Plan.of(day).schedule.sittings.filter(sitting => sitting.span.start < at(12))
  for sitting in morning {
    var session = copy sitting.session
    session.lock(sitting.players)
    day.put_session(session)
  }

  for session in day.sessions_in_order() {
    if session.start < at(12) { continue }
    day.remove_session(session.id)
    schedule = Plan.of(day).schedule
    for sitting in morning {
      expect schedule.sitting(sitting.session.id)?.players == sitting.players
    }
  }
}

test "locking a session changes nothing that has been played" (seed: u64, headcount: Headcount) {
  expect can_be_locked(crowded_day(seed, headcount, 10))
  expect can_be_locked(odd_day(seed, headcount, 10))
  expect can_be_locked(usual_day(seed))
}

test "locking changes nothing that has been played, on days that already have wishes and locks" {
  set_time_limit(5m)
  expect seeds(2000).filter(it => not can_be_locked(with_wishes(odd_day(it, 6, 5), it))) == []
  expect seeds(600).filter(it => not can_be_locked(with_wishes(crowded_day(it, 8, 10), it))) == []
}

test "locking changes nothing that has been played, on days when someone is away" {
  set_time_limit(5m)
  expect seeds(1000)
      .filter(it => not can_be_locked(with_absences(with_wishes(odd_day(it, 6, 5), it), it)))
    == []
  expect seeds(600)
      .filter(it => not can_be_locked(with_absences(with_wishes(crowded_day(it, 8, 10), it), it)))
    == []
}

test "locking changes nothing that has been played, where another locked table has to teach first" {
  seed: u64 = each(11257, 14444, 18915)
  expect can_be_locked(with_wishes(crowded_day(seed, 8, 10), seed))
}

test "while cards are out, locking a session still changes nothing that has been played" {
  set_time_limit(5m)
  expect seeds(300).filter(it => not small_changed_days(it).all(can_be_locked)) == []
  expect seeds(30).all(it => can_be_locked(handed_out_and_changed(usual_day(it), it)))
}

fn days(seed: u64) -> List<Day> {
  [crowded_day(seed, 6, 6), odd_day(seed, 6, 5)].flat_map(day => {
    [day, with_absences(with_wishes(day, seed), seed), handed_out_and_changed(day, seed)]
  })
}

// The host turns on the session's switch, and may change more in its dialog before saving.
fn locked(plan: Plan, take session: Session, edit rng: random.Rng) -> Day {
  session.lock(players(plan, session.id))
  games = plan.day().games.keys()
  match rng.below(6) {
    0 => session.game = games[rng.below(games.size)]
    1 => session.start = 15 * rng.between(36, 60)
    2 => session = Session { ..session, fewest: session.most }
    else => {}
  }

  plan.with_lock(session)
}

fn expect_the_past_to_stay(day: Day, seed: u64) {
  var rng = random.new(seed)
  before = Plan.of(day)
  for session in day.sessions.values().filter(it => not it.is_locked) {
    saved = locked(before, session, edit rng)
    end = Plan.of(saved).span_of(saved.session(session.id)).end
    past = saved.sessions.values().filter(it => it.start < end)
    expect past.all(it => it.is_locked)

    var later = copy saved
    for _ in 0..3 { upset(edit later, edit rng) }
    for _ in 0..3 { set_hours(edit later, later.unused_id(), 0, at(24)) }
    after = Plan.of(later)
    for now in past.filter(it => later.sessions.get(it.id) == it) {
      was = day.session(now.id)
      if was.is_locked and not before.fills(was.id) { expect now == was }
      allowed = if was.is_locked { was.asked_for } else { players(before, was.id) }
      expect players(after, now.id).all(it => allowed.has(it))
    }
  }
}

test "on 1,200 days, no later change seats anyone new at a session that a lock took in" {
  set_time_limit(5m)
  for seed in seeds(200) {
    for day in days(seed) { expect_the_past_to_stay(day, seed) }
  }
}

test "on a day from any seed, no later change seats anyone new where a lock took in" (seed: u64) {
  set_time_limit(5m)
  for day in days(seed) { expect_the_past_to_stay(day, seed) }
}

// Returns the players of each locked session that goes ahead.
fn locked_seats(day: Day) -> List<(Session, List<PersonId>)> {
  sittings = Plan.of(day).schedule.sittings
  sittings.filter(it => it.session.is_locked).map(it => (it.session, it.players))
}

test "a session that's locked with nobody does nothing to the other locks, even faulty ones" {
  set_time_limit(5m)
  for seed in seeds(200) {
    for day in days(seed) {
      for id, session in day.sessions {
        var emptied = copy session, without = copy day
        emptied.lock([])
        without.remove_session(id)
        expect locked_seats(day.with_sessions([emptied])) == locked_seats(without)
      }
    }
  }
}
