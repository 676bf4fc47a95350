// A day with everything that follows from it.
import ./clock { Span }
import ./day { Day, PersonId, Session, SessionId }
import ./ledger { Ledger, minutes_given, minutes_received }
import ./planner { Shortfall }
import ./schedule { Schedule }

pub type Plan {
  pub readonly schedule: Schedule,
  pub readonly ledger: Ledger,
  pub readonly shortfalls: Map<SessionId, Shortfall>,
}

pub fn Plan.of(day: Day) -> Plan {
  claim identical(result.schedule.day, day)
  claim every person: PersonId {
    sittings = result.schedule.sittings
    result.ledger.given_by(person) == sittings.sum(it => minutes_given(it, person))
      and result.ledger.received_by(person) == sittings.sum(it => minutes_received(it, person))
  }

  proposal = planner.propose(day)
  var schedule = Schedule(day)

  // If the planner ever proposes a table that breaks a rule, that table stays empty.
  for id, players in proposal.players { _ = schedule.seat(id, players) }
  Plan { ledger: Ledger.of(schedule.sittings), schedule, shortfalls: proposal.shortfalls }
}

pub fn Plan.day(self) -> read Day { @schedule.day }

pub fn Plan.fills(self, id: SessionId) -> Bool { @schedule.sitting(id) is not none }

pub fn Plan.unfilled(self) -> List<Session> {
  @day().sessions_in_order().filter(session => not @fills(session.id))
}

// A session that can't fill is given the time that it would take if it had newcomers, unless it
// can't have any.
pub fn Plan.span_of(self, session: Session) -> Span {
  @schedule.sitting(session.id)?.span else @day().longest_span(session)
}

// Returns the earlier sessions of the same game, locked as they're seated now. They have to be
// locked along with a session, since they decide which of its players know the game.
pub fn Plan.locked_lessons(self, session: Session) -> List<Session> {
  @schedule.sittings
    .filter(sitting => sitting.game.id == session.game and sitting.span.start < session.start)
    .map(sitting => {
      var lesson = sitting.session
      lesson.lock(sitting.players)
      lesson
    })
}
