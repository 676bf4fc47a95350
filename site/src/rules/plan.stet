// A day with everything that follows from it.
import ./clock { Span }
import ./day { Day, PersonId, Session, SessionId }
import ./ledger { Ledger, minutes_given, minutes_received, player_minutes }
import ./locks
import ./planner { Proposal }
import ./schedule { Schedule, Sitting }
import ./shortfall { Shortfall }

pub type Plan {
  pub readonly schedule: Schedule,
  pub readonly ledger: Ledger,
  pub readonly shortfalls: Map<SessionId, Shortfall>,
}
  // Each session either goes ahead or has a reason, and never both.
  claim every id: SessionId {
    @shortfalls.has(id) == (@schedule.day.sessions.has(id) and not @schedule.goes_ahead(id))
  }
  claim locks.are_kept(@schedule)
  claim every person: PersonId {
    sittings = @schedule.sittings
    @ledger.given_by(person) == sittings.sum(it => minutes_given(it, person))
      and @ledger.received_by(person) == sittings.sum(it => minutes_received(it, person))
  }
  claim @ledger.total() == @schedule.sittings.sum(player_minutes)

pub fn Plan.of(day: Day) -> Plan {
  claim identical(result.schedule.day, day)

  Plan.checked(day, planner.propose(day))
}

// Takes as much of the proposal as keeps the rules. A table that would break one stays empty.
fn Plan.checked(day: Day, proposal: Proposal) -> Plan {
  claim identical(result.schedule.day, day)

  var schedule = Schedule(day)
  for id, players in proposal.players { _ = schedule.seat(id, players) }
  locks.enforce(edit schedule)
  Plan { ledger: Ledger.of(schedule.sittings), shortfalls: reasons(schedule, proposal), schedule }
}

fn reasons(schedule: Schedule, proposal: Proposal) -> Map<SessionId, Shortfall> {
  claim every id: SessionId {
    result.has(id) == (schedule.day.sessions.has(id) and not schedule.goes_ahead(id))
  }

  var shortfalls = Map<SessionId, Shortfall>()
  for id, _ in schedule.day.sessions {
    if schedule.sitting(id) is none { shortfalls[id] = proposal.shortfalls.get(id) else :refused }
  }

  shortfalls
}

pub fn Plan.day(self) -> read Day { @schedule.day }

// Returns the minutes of every meeting so far, where `ledger` has only today's.
pub fn Plan.so_far(self) -> Ledger {
  spec carried = @schedule.day.carried
  claim every person: PersonId {
    result.given_by(person) == carried.given_by(person) + @ledger.given_by(person)
      and result.received_by(person) == carried.received_by(person) + @ledger.received_by(person)
  }

  claim result.total() == carried.total() + @ledger.total()

  @day().carried.plus(@schedule.sittings)
}

pub fn Plan.fills(self, id: SessionId) -> Bool {
  claim result == @schedule.goes_ahead(id)

  @schedule.sitting(id) is not none
}

pub fn Plan.unfilled(self) -> List<Session> {
  claim every session in result { @shortfalls.has(session.id) }
  claim every id, session in @schedule.day.sessions { result.has(session) == @shortfalls.has(id) }

  @day().sessions_in_order().filter(session => not @fills(session.id))
}

// A session that can't fill is given the time that it would take if it had newcomers, unless it
// can't have any.
pub fn Plan.span_of(self, session: Session) -> Span {
  claim if @schedule.day.sessions.get(session.id) == session {
    result.end <= @schedule.day.longest_span(session).end
  }

  prove every it in @schedule.sittings {
    it.newcomers.is_empty() or it.players.has(it.newcomers[0])
  }

  @schedule.sitting(session.id)?.span else @day().longest_span(session)
}

// Returns the day with a session that the host has just locked, and may have changed since. This
// finds where its card ends, and locks.stet takes in what starts before then.
pub fn Plan.with_lock(self, session: Session) -> Day {
  require session.is_locked

  // Whatever starts before the end on its card is locked, so no later change can seat others there.
  claim if Plan.of(result) returns saved {
    every _, it in result.sessions { it.is_locked or it.start >= saved.span_of(session).end }
  }

  claim every id, it in result.sessions { id == session.id or locks.is_as_played(@schedule, it) }

  // Its card has teaching time if anyone is new, or if it can't fill. Only a plan can tell.
  untaught = locks.with_lock_until(@schedule, session.span(0).end, session)
  if Plan.of(untaught).span_of(session) == session.span(0) { return untaught }
  locks.with_lock_until(@schedule, @day().longest_span(session).end, session)
}
