// Checks of a plan that several tests share. Most try every seating, by way of the proved Schedule.
import ./day { Day, PersonId, Session, SessionId }
import ./plan { Plan }
import ./planner
import ./schedule { Schedule }
import ./shortfall { Shortfall }

pub data Seat { session: SessionId, person: PersonId }

// Returns the seats that the host asked for or locked, at the sessions that go ahead.
pub fn wishes(schedule: Schedule, are_met: Bool = true) -> List<Seat> {
  schedule.sittings.flat_map(sitting => {
    sitting.session.asked_for
      .filter(person => sitting.players.has(person) == are_met)
      .map(person => Seat { session: sitting.session.id, person })
  })
}

// A group has a bit for each place in the list.
pub fn members(group: Int, everyone: [PersonId]) -> List<PersonId> {
  var found = List<PersonId>()
  for place, person in everyone {
    if (group >> place) & 1 == 1 { found.push(person) }
  }

  found
}

// Whether any seating at all fills these sessions, and has the seats that are to be kept. It tries
// every group of people at each.
pub fn can_all_fill(kept: [Seat], schedule: Schedule, sessions: [Session]) -> Bool {
  session = sessions.first() else return true
  everyone = schedule.day.people.keys()
  for group in 0..(1 << everyone.size) {
    players = members(group, everyone)
    if not session.fewest <= players.size <= session.most { continue }
    if kept.any(seat => seat.session == session.id and not players.has(seat.person)) { continue }
    var next = schedule
    if next.seat(session.id, players) and can_all_fill(kept, next, sessions[1..]) { return true }
  }

  false
}

// Whether a session was left unfilled that could have gone ahead along with all the filled ones.
pub fn could_fill_another(schedule: Schedule) -> Bool {
  sessions = schedule.day.sessions_in_order()
  sessions.filter(it => schedule.sitting(it.id) is none).any(extra => {
    wanted = sessions.filter(it => it.id == extra.id or schedule.sitting(it.id) is not none)
    can_all_fill(wishes(schedule), Schedule(schedule.day), wanted)
  })
}

pub fn missed_a_seating(day: Day) -> Bool { could_fill_another(Plan.of(day).schedule) }

// Whether someone who was asked for could have had their seat, at no cost to a session that goes
// ahead or to another wish.
pub fn missed_a_wish(day: Day) -> Bool {
  schedule = Plan.of(day).schedule
  sessions = schedule.sittings.map(it => it.session)
  wishes(schedule, are_met: false).any(seat => {
    can_all_fill(wishes(schedule) + [seat], Schedule(day), sessions)
  })
}

// A Plan hides a slip of the planner's, so this compares it with what was proposed.
pub fn is_accepted(day: Day) -> Bool {
  (proposal, plan) = (planner.propose(day), Plan.of(day))
  proposal.players == Map.of(plan.schedule.sittings, it => (it.session.id, it.players))
    and proposal.shortfalls == plan.shortfalls
    and not plan.shortfalls.values().has(:refused)
}

// Whether the host can lock any session that goes ahead, once it has been played, and still see the
// players and times of every table that had sat down by then.
pub fn can_be_locked(day: Day) -> Bool {
  plan = Plan.of(day)
  plan.schedule.sittings.all(sitting => {
    var session = copy sitting.session
    session.lock(sitting.players)
    locked = Plan.of(plan.with_lock(session))
    plan.schedule.sittings.filter(it => it.span.start < sitting.span.end).all(played => {
      locked.schedule.sitting(played.session.id) is some(now)
        and (now.players, now.span) == (played.players, played.span)
    })
  })
}

// Whether the session's card and the others on the board bear the reason out. Any count below the
// fewest passes, so it's quick on a day of any size. shortages.tests has the exact check.
fn is_plausible(plan: Plan, session: Session, shortfall: Shortfall) -> Bool {
  designer = plan.day().person(plan.day().game(session.game).designer)
  card = plan.span_of(session)
  beside = plan.schedule.sittings.filter(it => it.span.overlaps(card))
  on_its_table = beside.filter(it => it.session.table == session.table).map(it => it.session.id)
  with_its_designer = beside.filter(it => it.involves(designer.id)).map(it => it.session.id)
  is_outside_hours = not designer.hours().covers(card)
  match shortfall {
    _ if session.is_locked and session.asked_for == [] => shortfall is :locked_empty
    _ if designer.is_away => shortfall is :designer_away
    :table_taken(other) => on_its_table.has(other)
    :designer_busy(other) => with_its_designer.has(other)
    :outside_designers_hours => is_outside_hours
    :no_time_to_teach => is_outside_hours or on_its_table != [] or with_its_designer != []
    :too_few(found) => 0 <= found < session.fewest
    :locked_empty | :designer_away | :refused => false
  }
}

pub fn has_an_implausible_reason(day: Day) -> Bool {
  plan = Plan.of(day)
  plan.shortfalls.any((id, shortfall) => not is_plausible(plan, day.session(id), shortfall))
}
