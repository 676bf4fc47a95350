import ./drawn_days { usual_day }
import ./standing

// Goes through the session minute by minute, and looks for its designer at every table.
fn first_seen_playing(plan: Plan, session: Session) -> Text {
  designer = plan.day().person(plan.day().game(session.game).designer)
  for minute in session.start..plan.span_of(session).end {
    for other in plan.schedule.sittings {
      if other.span.start <= minute < other.span.end and other.players.has(designer.id) {
        return " {designer.name} is playing {other.game.title}, {other.span.label()}."
      }
    }
  }

  ""
}

test "a reason says where the designer plays just if players are short" (seed: u64) {
  plan = Plan.of(usual_day(seed))
  for id, shortfall in plan.shortfalls {
    session = plan.day().session(id)
    addition = if shortfall is :too_few(_) { first_seen_playing(plan, session) } else { "" }
    expect why_unfilled(plan, session).cut('.').1 == addition
  }
}

test "a reason that counts fewer players than the roster has free says why" (seed: u64) {
  plan = Plan.of(usual_day(seed))
  for id, shortfall in plan.shortfalls {
    session = plan.day().session(id)
    free = standing.roster(plan, session).count(it => it.status is :free)
    if shortfall is :too_few(found) and found < free {
      expect why_unfilled(plan, session).contains(" is playing ")
    }
  }
}
