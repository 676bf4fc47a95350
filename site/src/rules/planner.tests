// Tries the planner on many days, against the proved Schedule and an exhaustive search.
import random
import ./day { Audience, Wish }
import ./fixtures { at, book, club, convention, likely_audience, room, set_hours, set_known_by }
import ./fixtures { odd_day, set_away, usual_day, with_a_past }
import ./plan { Plan }
import ./schedule { Schedule }

// The sessions are crowded into a few hours, so that they compete for people and tables.
pub fn crowded_day(seed: u64, headcount: Int, session_count: Int) -> Day {
  var rng = random.new(seed), day = room(headcount)
  for person in 0..headcount {
    if rng.below(3) > 0 { continue }
    set_hours(edit day, person, at(10 + rng.below(3)), at(13 + rng.below(3)))
  }

  for game in 0..3 {
    set_known_by(edit day, game, List.filled_by(rng.below(headcount), _ => rng.below(headcount)))
  }

  for _ in 0..session_count {
    fewest = 1 + rng.below(3)
    seats = (fewest, fewest + rng.below(3))
    (game, table, audience) = (rng.below(3), rng.below(3), Audience.all[rng.below(3)])
    book(edit day, game, at(10) + 15 * rng.below(20), seats, audience: audience, table: table)
  }

  day
}

// Up to six people and five sessions, spread out so that a game can be taught and then tested.
pub fn teaching_day(seed: u64) -> Day {
  var rng = random.new(seed)
  (headcount, games) = (rng.between(4, 6), rng.between(1, 3))
  var day = club(edit rng, headcount, games)
  for start in List.filled_by(rng.between(3, 5), _ => at(10) + 15 * rng.below(28)).sorted() {
    (game, fewest, minutes) = (rng.below(games), rng.between(1, 3), 15 * rng.between(2, 6))
    seats = (fewest, fewest + rng.below(4) / 3)
    audience = likely_audience(edit rng, day, game)
    book(edit day, game, start, seats, audience: audience, play_minutes: minutes)
  }

  day
}

// Seats people at random, and has each session need no more than it got. So all can go ahead.
pub fn cut_to_a_seating(take day: Day, seed: u64) -> Day {
  sessions = day.sessions_in_order()
  var rng = random.new(seed)
  var schedule = Schedule(day.with_sessions(sessions.map(it => Session { ..it, fewest: 1 })))
  for session in sessions {
    var players = List<PersonId>()
    for person in rng.sample(day.people.keys(), day.people.size) {
      if players.size == session.fewest { break }
      var trial = copy schedule
      if trial.seat(session.id, players + [person]) { players.push(person) }
    }

    if schedule.seat(session.id, players) {
      day.put_session(Session { ..session, fewest: players.size })
    } else {
      day.remove_session(session.id)
    }
  }

  day
}

pub fn with_a_few_wishes(take day: Day, seed: u64) -> Day {
  var rng = random.new(seed)
  day.with_sessions(rng.sample(with_wishes(day, seed).sessions.values(), 2))
}

pub fn with_wishes(take day: Day, seed: u64) -> Day {
  var rng = random.new(seed)
  for id in day.sessions.keys() {
    var session = Session { ..day.session(id), is_locked: rng.below(5) == 0 }
    for person in day.people.keys() {
      if rng.below(2) == 0 { session.set_wish(person, Wish.all[rng.below(3)]) }
    }

    day.put_session(session)
  }

  day
}

// One or two are away, who may be designers, or be asked for or locked in.
pub fn with_absences(take day: Day, seed: u64) -> Day {
  var rng = random.new(seed)
  for _ in 0..rng.between(1, 2) { set_away(edit day, rng.below(day.people.size)) }
  day
}

pub data Seat { session: SessionId, person: PersonId }

// Returns the seats that the host asked for or locked, at the sessions that go ahead.
pub fn wishes(schedule: Schedule, are_met: Bool = true) -> List<Seat> {
  schedule.sittings.flat_map(sitting => {
    sitting.session.asked_for
      .filter(person => sitting.players.has(person) == are_met)
      .map(person => Seat { session: sitting.session.id, person })
  })
}

// A group has a bit for each place in the list.
pub fn members(group: Int, everyone: [PersonId]) -> List<PersonId> {
  var found = List<PersonId>()
  for place, person in everyone {
    if (group >> place) & 1 == 1 { found.push(person) }
  }

  found
}

// Whether any seating at all fills these sessions, and has the seats that are to be kept. It tries
// every group of people at each.
pub fn can_all_fill(kept: [Seat], schedule: Schedule, sessions: [Session]) -> Bool {
  session = sessions.first() else return true
  everyone = schedule.day.people.keys()
  for group in 0..(1 << everyone.size) {
    players = members(group, everyone)
    if not session.fewest <= players.size <= session.most { continue }
    if kept.any(seat => seat.session == session.id and not players.has(seat.person)) { continue }
    var next = schedule
    if next.seat(session.id, players) and can_all_fill(kept, next, sessions[1..]) { return true }
  }

  false
}

// Whether a session was left unfilled that could have gone ahead along with all the filled ones.
fn could_fill_another(schedule: Schedule) -> Bool {
  sessions = schedule.day.sessions_in_order()
  sessions.filter(it => schedule.sitting(it.id) is none).any(extra => {
    wanted = sessions.filter(it => it.id == extra.id or schedule.sitting(it.id) is not none)
    can_all_fill(wishes(schedule), Schedule(schedule.day), wanted)
  })
}

pub fn missed_a_seating(day: Day) -> Bool { could_fill_another(Plan.of(day).schedule) }

// Whether someone who was asked for could have had their seat, at no cost to a session that goes
// ahead or to another wish.
pub fn missed_a_wish(day: Day) -> Bool {
  schedule = Plan.of(day).schedule
  sessions = schedule.sittings.map(it => it.session)
  wishes(schedule, are_met: false).any(seat => {
    can_all_fill(wishes(schedule) + [seat], Schedule(day), sessions)
  })
}

// A Plan hides a slip of the planner's, so this compares it with what was proposed.
pub fn is_accepted(day: Day) -> Bool {
  (proposal, plan) = (propose(day), Plan.of(day))
  proposal.players == Map.of(plan.schedule.sittings, it => (it.session.id, it.players))
    and proposal.shortfalls == plan.shortfalls
    and not plan.shortfalls.values().has(:refused)
}

type Headcount = Int where 3 <= it <= 14
type SessionCount = Int where 0 <= it <= 12

test "every proposal keeps the rules" (seed: u64, headcount: Headcount, sessions: SessionCount) {
  for plain in [crowded_day(seed, headcount, sessions), odd_day(seed, headcount, sessions)] {
    expect is_accepted(plain) and is_accepted(with_wishes(plain, seed))
    expect is_accepted(with_absences(with_wishes(plain, seed), seed))
  }
}

test "a locked morning stays as it is when the afternoon goes" (seed: u64, headcount: Headcount) {
  var day = crowded_day(seed, headcount, 10)
  morning = Plan.of(day).schedule.sittings.filter(sitting => sitting.span.start < at(12))
  for sitting in morning {
    var session = copy sitting.session
    session.lock(sitting.players)
    day.put_session(session)
  }

  for session in day.sessions_in_order() {
    if session.start < at(12) { continue }
    day.remove_session(session.id)
    schedule = Plan.of(day).schedule
    for sitting in morning {
      expect schedule.sitting(sitting.session.id)?.players == sitting.players
    }
  }
}

pub fn seeds(count: Int) -> List<u64> { List.filled_by(count, seed => u64(seed)) }

test "on 3,000 small, crowded days, what can't fill couldn't have under any seating" {
  set_time_limit(5m)
  expect seeds(3000).filter(seed => missed_a_seating(crowded_day(seed, 6, 5))) == []
}

test "nor could it on crowded days where a table has to change several players at once" {
  expect not missed_a_seating(crowded_day(each(5672, 9283, 9563), 6, 5))
}

test "on 10,000 small teaching days, what can't fill couldn't have under any seating" {
  set_time_limit(5m)
  expect seeds(10000).filter(seed => missed_a_seating(teaching_day(seed))) == []
}

test "nor could it once the host has asked for people, left some out or locked them in" {
  set_time_limit(5m)
  expect seeds(10000).filter(it => missed_a_seating(with_a_few_wishes(teaching_day(it), it))) == []
}

test "nor could it on 2,000 small days with odd times, with or without wishes" {
  set_time_limit(5m)
  expect seeds(2000).filter(it => missed_a_seating(odd_day(it, 6, 5))) == []
  expect seeds(2000).filter(it => missed_a_seating(with_a_few_wishes(odd_day(it, 6, 5), it))) == []
}

test "nor could it on 2,000 small days when someone is away, and no wish is passed over" {
  set_time_limit(5m)
  for seed in seeds(1000) {
    for plain in [with_a_few_wishes(teaching_day(seed), seed), odd_day(seed, 6, 5)] {
      day = with_absences(plain, seed)
      expect is_accepted(day) and not missed_a_seating(day) and not missed_a_wish(day)
    }
  }
}

test "nor could it on a small day from any other seed" (seed: u64) {
  set_time_limit(5m)
  for day in [teaching_day(seed), crowded_day(seed, 6, 5), odd_day(seed, 6, 5)] {
    expect not missed_a_seating(day) and not missed_a_seating(with_wishes(day, seed))
  }
}

test "with minutes carried over, a small day still misses no seating and no request" {
  set_time_limit(5m)
  for seed in seeds(1000) {
    for plain in [teaching_day(seed), crowded_day(seed, 6, 5), odd_day(seed, 6, 5)] {
      day = with_a_past(with_a_few_wishes(plain, seed), seed)
      expect is_accepted(day) and not missed_a_seating(day) and not missed_a_wish(day)
      expect not has_a_false_reason(day) and can_be_locked(day)
    }
  }
}

// Whether a session that goes ahead with nothing carried over loses anything to the carried
// minutes: its place, a seat that was asked for, or a player at a first-impression test.
pub fn is_worse_with_a_past(day: Day, seed: u64) -> Bool {
  (plain, carried) = (Plan.of(day).schedule, Plan.of(with_a_past(day, seed)).schedule)
  plain.sittings.any(before => {
    session = before.session
    after = carried.sitting(session.id) else return true
    session.asked_for.count(it => after.players.has(it))
        < session.asked_for.count(it => before.players.has(it))
      or (session.audience is :newcomers and after.players.size < before.players.size)
  })
}

test "on 2,000 days, carried minutes cost nothing that comes before the balance" {
  set_time_limit(5m)
  for seed in seeds(500) {
    for plain in [usual_day(seed), crowded_day(seed, 8, 10)] {
      for day in [plain, with_a_few_wishes(plain, seed)] {
        expect not is_worse_with_a_past(day, seed) and is_accepted(with_a_past(day, seed))
      }
    }
  }
}

test "on the odd days, sessions go ahead at each limit of the times that a day may have" {
  sittings = seeds(2000).flat_map(seed => Plan.of(odd_day(seed, 6, 5)).schedule.sittings)
  expect [1, 60].all(minutes => sittings.any(it => it.teach_minutes() == minutes))
  expect [15, 480].all(minutes => sittings.any(it => it.session.play_minutes == minutes))
  expect sittings.any(it => it.span.start == 0) and sittings.any(it => it.span.end == at(24))
}

test "on 6,000 small days, nobody who's asked for is passed over if they could be seated" {
  set_time_limit(5m)
  expect seeds(2000).filter(it => missed_a_wish(with_wishes(crowded_day(it, 6, 5), it))) == []
  expect seeds(2000).filter(it => missed_a_wish(with_wishes(teaching_day(it), it))) == []
  expect seeds(2000).filter(it => missed_a_wish(with_wishes(odd_day(it, 6, 5), it))) == []
}

test "on 500 usual days where every session could go ahead, every one does" {
  set_time_limit(5m)
  expect seeds(500).filter(it => Plan.of(cut_to_a_seating(usual_day(it), it)).unfilled() != [])
    == []
}

fn gave_up_too_soon(day: Day) -> Bool {
  filled = propose(day).players
  propose_within(day, none).players.any((id, _) => not filled.has(id))
}

pub fn seats_within(day: Day, step_limit: Int) -> Schedule {
  var schedule = Schedule(day)
  for id, players in propose_within(day, step_limit).players { expect schedule.seat(id, players) }
  schedule
}

// README.md's figure comes from running this on 10,000 days.
test "the limit on steps costs a seating on at most one of 1,000 usual days" {
  set_time_limit(5m)
  expect seeds(1000).count(seed => gave_up_too_soon(usual_day(seed))) <= 1
}

// Recruiting leaves it little to find, so here it has to seat the whole day.
test "reseating alone keeps the rules, and misses nothing on a small day" {
  set_time_limit(5m)
  for seed in seeds(1000) {
    for plain in [teaching_day(seed), crowded_day(seed, 5, 5), odd_day(seed, 5, 5)] {
      for day in [with_wishes(plain, seed), plain] {
        var draft = Draft(day), schedule = Schedule(day)
        _ = reseating.open_more(edit draft, turns(draft), reseating.step_limit(day))
        for slot in draft.open_slots() {
          expect schedule.seat(draft.session(slot).id, draft.player_ids(slot))
        }

        expect not could_fill_another(schedule)
      }
    }
  }
}

test "reseating empties no session, and unseats nobody who was asked for or locked in" {
  set_time_limit(5m)
  var reseated = 0, for_a_wish = 0
  for seed in seeds(1000) {
    day = with_a_few_wishes(usual_day(seed), seed)
    (before, plan) = (propose_within(day, 0), Plan.of(day))
    opens_more = plan.schedule.sittings.size > before.players.size
    has_more =
      opens_more or wishes(plan.schedule).any(it => not before.players[it.session].has(it.person))
    if opens_more { reseated += 1 } else if has_more { for_a_wish += 1 }
    if not has_more { expect plan.shortfalls == before.shortfalls }
    for id, players in before.players {
      kept = players.filter(it => not has_more or day.session(id).asked_for.has(it))
      expect plan.schedule.sitting(id) is some(now) and kept.all(it => now.players.has(it))
    }
  }

  expect reseated > 20 and for_a_wish > 0
}

test "a convention's proposal keeps the rules too, and fills most tables" {
  expect is_accepted(convention()) and Plan.of(convention()).shortfalls.size < 30
}

test "a table that's refilled by way of a lesson isn't refilled again" {
  plain = crowded_day(49895, 14, 16)
  expect is_accepted(plain) and is_accepted(with_wishes(plain, 49895))
}

// Whether the host can lock any session that goes ahead, once it has been played, and still see the
// players and times of every table that had sat down by then.
pub fn can_be_locked(day: Day) -> Bool {
  plan = Plan.of(day)
  plan.schedule.sittings.all(sitting => {
    var session = copy sitting.session
    session.lock(sitting.players)
    locked = Plan.of(plan.with_lock(session))
    plan.schedule.sittings.filter(it => it.span.start < sitting.span.end).all(played => {
      locked.schedule.sitting(played.session.id) is some(now)
        and (now.players, now.span) == (played.players, played.span)
    })
  })
}

test "locking a session changes nothing that has been played" (seed: u64, headcount: Headcount) {
  expect can_be_locked(crowded_day(seed, headcount, 10))
  expect can_be_locked(odd_day(seed, headcount, 10))
  expect can_be_locked(usual_day(seed))
}

test "nor does it on days that already have wishes and locks" {
  set_time_limit(5m)
  expect seeds(2000).filter(it => not can_be_locked(with_wishes(odd_day(it, 6, 5), it))) == []
  expect seeds(600).filter(it => not can_be_locked(with_wishes(crowded_day(it, 8, 10), it))) == []
}

test "nor on days when someone is away" {
  set_time_limit(5m)
  expect seeds(1000)
      .filter(it => not can_be_locked(with_absences(with_wishes(odd_day(it, 6, 5), it), it)))
    == []
  expect seeds(600)
      .filter(it => not can_be_locked(with_absences(with_wishes(crowded_day(it, 8, 10), it), it)))
    == []
}

test "nor where it needs another locked table to have been taught already" {
  seed: u64 = each(11257, 14444, 18915)
  expect can_be_locked(with_wishes(crowded_day(seed, 8, 10), seed))
}

// Whether the host would see that this is so, from the session's card and the others on the board.
fn is_borne_out(plan: Plan, session: Session, shortfall: Shortfall) -> Bool {
  designer = plan.day().person(plan.day().game(session.game).designer)
  card = plan.span_of(session)
  beside = plan.schedule.sittings.filter(it => it.span.overlaps(card))
  on_its_table = beside.filter(it => it.session.table == session.table).map(it => it.session.id)
  with_its_designer = beside.filter(it => it.involves(designer.id)).map(it => it.session.id)
  is_away = not designer.hours().covers(card)
  match shortfall {
    _ if session.is_locked and session.asked_for == [] => shortfall is :locked_empty
    _ if designer.is_away => shortfall is :designer_away
    :table_taken(other) => on_its_table.has(other)
    :designer_busy(other) => with_its_designer.has(other)
    :designer_away => is_away
    :no_time_to_teach => is_away or on_its_table != [] or with_its_designer != []
    :too_few(found) => 0 <= found < session.fewest
    :locked_empty | :refused => false
  }
}

pub fn has_a_false_reason(day: Day) -> Bool {
  plan = Plan.of(day)
  plan.shortfalls.any((id, shortfall) => not is_borne_out(plan, day.session(id), shortfall))
}

test "on 4,000 days, the board bears out every reason" {
  set_time_limit(5m)
  expect seeds(1000).filter(it => has_a_false_reason(odd_day(it, 8, 10))) == []
  expect seeds(1000).filter(it => has_a_false_reason(with_wishes(crowded_day(it, 8, 10), it))) == []
  expect seeds(1000).filter(it => has_a_false_reason(usual_day(it))) == []
  expect seeds(1000).filter(it => has_a_false_reason(with_absences(crowded_day(it, 8, 10), it)))
    == []
}
