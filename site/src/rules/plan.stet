// A day with everything that follows from it.
import ./clock { Span }
import ./day { Day, PersonId, Session, SessionId }
import ./ledger { Ledger, minutes_given, minutes_received, player_minutes }
import ./locks
import ./planner { Proposal, Shortfall }
import ./schedule { Schedule, Sitting }

pub type Plan {
  pub readonly schedule: Schedule,
  pub readonly ledger: Ledger,
  pub readonly shortfalls: Map<SessionId, Shortfall>,
}
  // Each session either goes ahead or has a reason, and never both.
  claim every id: SessionId {
    @shortfalls.has(id) == (@schedule.day.sessions.has(id) and not goes_ahead(@schedule, id))
  }
  claim locks.are_kept(@schedule)
  claim every person: PersonId {
    sittings = @schedule.sittings
    @ledger.given_by(person) == sittings.sum(it => minutes_given(it, person))
      and @ledger.received_by(person) == sittings.sum(it => minutes_received(it, person))
  }
  claim @ledger.total() == @schedule.sittings.sum(player_minutes)

spec fn goes_ahead(schedule: Schedule, id: SessionId) -> Bool {
  any sitting in schedule.sittings { sitting.session.id == id }
}

pub fn Plan.of(day: Day) -> Plan {
  claim identical(result.schedule.day, day)

  Plan.checked(day, planner.propose(day))
}

// Takes as much of the proposal as keeps the rules. A table that would break one stays empty.
fn Plan.checked(day: Day, proposal: Proposal) -> Plan {
  claim identical(result.schedule.day, day)

  var schedule = Schedule(day)
  for id, players in proposal.players { _ = schedule.seat(id, players) }
  locks.enforce(edit schedule)
  Plan { ledger: Ledger.of(schedule.sittings), shortfalls: reasons(schedule, proposal), schedule }
}

fn reasons(schedule: Schedule, proposal: Proposal) -> Map<SessionId, Shortfall> {
  claim every id: SessionId {
    result.has(id) == (schedule.day.sessions.has(id) and not goes_ahead(schedule, id))
  }

  var shortfalls = Map<SessionId, Shortfall>()
  for id, _ in schedule.day.sessions {
    if schedule.sitting(id) is none { shortfalls[id] = proposal.shortfalls.get(id) else :refused }
  }

  shortfalls
}

pub fn Plan.day(self) -> read Day { @schedule.day }

// Returns the minutes of every meeting so far, where `ledger` has only today's.
pub fn Plan.so_far(self) -> Ledger {
  spec carried = @schedule.day.carried
  claim every person: PersonId {
    result.given_by(person) == carried.given_by(person) + @ledger.given_by(person)
      and result.received_by(person) == carried.received_by(person) + @ledger.received_by(person)
  }

  claim result.total() == carried.total() + @ledger.total()

  @day().carried.plus(@schedule.sittings)
}

pub fn Plan.fills(self, id: SessionId) -> Bool {
  claim result == goes_ahead(@schedule, id)

  @schedule.sitting(id) is not none
}

pub fn Plan.unfilled(self) -> List<Session> {
  claim every session in result { @shortfalls.has(session.id) }
  claim every id, session in @schedule.day.sessions { result.has(session) == @shortfalls.has(id) }

  @day().sessions_in_order().filter(session => not @fills(session.id))
}

// A session that can't fill is given the time that it would take if it had newcomers, unless it
// can't have any.
pub fn Plan.span_of(self, session: Session) -> Span {
  @schedule.sitting(session.id)?.span else @day().longest_span(session)
}

// Returns the day with a session that the host has just locked, and may have changed since.
pub fn Plan.with_lock(self, session: Session) -> Day {
  require session.is_locked

  // Whatever starts before the end on its card is locked, so no later change can seat others there.
  claim every _, it in result.sessions {
    it.is_locked or it.start >= Plan.of(result).span_of(session).end
  }

  @day().with_sessions(@locked_along_with(session) + [session])
}

// Returns the other sessions that start before this one ends, locked as they're seated now. Once it
// has been played their players have sat down too, and its lock alone could reshuffle them.
fn Plan.locked_along_with(self, session: Session) -> List<Session> {
  claim every other in result { respects_earlier_lock(@schedule.day, other) }

  end = session.span(@schedule.sitting(session.id)?.teach_minutes() else 0).end
  var others = List<Session>()
  for sitting in @schedule.sittings {
    if sitting.session.id == session.id or sitting.span.start >= end { continue }
    if sitting.session.is_locked and sitting.players.size < sitting.session.most { continue }
    others.push(locked_as_seated(@schedule.day, sitting))
  }

  others
}

// Someone who was locked in, but can't be seated just now, stays in if there's a seat for them.
// Someone who's away stays in, whoever has their seat.
spec fn respects_earlier_lock(day: Day, session: Session) -> Bool {
  before = day.sessions.get(session.id) else return false
  if not before.is_locked { return true }
  session.asked_for.count(id => not day.is_away(id)) == before.most
    and every id in before.asked_for { not day.is_away(id) or session.asked_for.has(id) }
}

fn locked_as_seated(day: Day, sitting: Sitting) -> Session {
  proved require day.sessions.get(sitting.session.id) == sitting.session
  proved require every player in sitting.players { not day.is_away(player) }
  proved require not sitting.session.is_locked or sitting.players.size == sitting.session.most
  claim respects_earlier_lock(day, result)

  var session = copy sitting.session
  away = if session.is_locked { session.asked_for.filter(id => day.is_away(id)) } else { [] }
  prove away.count(id => not day.is_away(id)) == 0
  prove sitting.players.count(id => not day.is_away(id)) == sitting.players.size
  session.lock(sitting.players + away)
  session
}
