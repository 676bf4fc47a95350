// Locks each session of many days, and then changes the rest of the day.
import random
import ./day { PersonId }
import ./drawn_days { crowded_day, handed_out_and_changed, odd_day, seeds, upset, with_absences }
import ./drawn_days { with_wishes }
import ./fixtures { at, players, set_hours }
import ./plan { Plan }

fn days(seed: u64) -> List<Day> {
  [crowded_day(seed, 6, 6), odd_day(seed, 6, 5)].flat_map(day => {
    [day, with_absences(with_wishes(day, seed), seed), handed_out_and_changed(day, seed)]
  })
}

// The host turns on the session's switch, and may change more in its dialog before saving.
fn locked(plan: Plan, take session: Session, edit rng: random.Rng) -> Day {
  session.lock(players(plan, session.id))
  games = plan.day().games.keys()
  match rng.below(6) {
    0 => session.game = games[rng.below(games.size)]
    1 => session.start = 15 * rng.between(36, 60)
    2 => session = Session { ..session, fewest: session.most }
    else => {}
  }

  plan.with_lock(session)
}

fn expect_the_past_to_stay(day: Day, seed: u64) {
  var rng = random.new(seed)
  before = Plan.of(day)
  for session in day.sessions.values().filter(it => not it.is_locked) {
    saved = locked(before, session, edit rng)
    end = Plan.of(saved).span_of(saved.session(session.id)).end
    past = saved.sessions.values().filter(it => it.start < end)
    expect past.all(it => it.is_locked)

    var later = copy saved
    for _ in 0..3 { upset(edit later, edit rng) }
    for _ in 0..3 { set_hours(edit later, later.unused_id(), 0, at(24)) }
    after = Plan.of(later)
    for now in past.filter(it => later.sessions.get(it.id) == it) {
      was = day.session(now.id)
      if was.is_locked and not before.fills(was.id) { expect now == was }
      allowed = if was.is_locked { was.asked_for } else { players(before, was.id) }
      expect players(after, now.id).all(it => allowed.has(it))
    }
  }
}

test "on 1,200 days, no later change seats anyone new at a session that a lock took in" {
  set_time_limit(5m)
  for seed in seeds(200) {
    for day in days(seed) { expect_the_past_to_stay(day, seed) }
  }
}

test "nor does it on a day from any other seed" (seed: u64) {
  set_time_limit(5m)
  for day in days(seed) { expect_the_past_to_stay(day, seed) }
}

// Returns the players of each locked session that goes ahead.
fn locked_seats(day: Day) -> List<(Session, List<PersonId>)> {
  sittings = Plan.of(day).schedule.sittings
  sittings.filter(it => it.session.is_locked).map(it => (it.session, it.players))
}

test "a session that's locked with nobody does nothing to the other locks, even faulty ones" {
  set_time_limit(5m)
  for seed in seeds(200) {
    for day in days(seed) {
      for id, session in day.sessions {
        var emptied = copy session, without = copy day
        emptied.lock([])
        without.remove_session(id)
        expect locked_seats(day.with_sessions([emptied])) == locked_seats(without)
      }
    }
  }
}
