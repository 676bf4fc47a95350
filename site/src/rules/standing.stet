// Why each person is, or isn't, at a session's table.
import ./clock { time_label }
import ./day { Person, Session }
import ./plan { Plan }

pub type Status = seated | free | saved | busy | unsuited | away | outside_hours | left_out

pub data Standing { person: Person, status: Status, note: Text }

// Returns everyone but the game's designer.
pub fn roster(plan: Plan, session: Session) -> List<Standing> {
  designer = plan.day().game(session.game).designer
  plan.day().people.values().filter(person => person.id != designer).map(person => {
    (status, note) = explain(plan, session, person)
    Standing { person, status, note }
  })
}

fn explain(plan: Plan, session: Session, person: Person) -> (Status, Text) {
  schedule = plan.schedule
  is_new = schedule.is_new(person.id, plan.day().game(session.game), session.start)
  players = schedule.sitting(session.id)?.players else []
  if players.has(person.id) {
    return (:seated, if is_new { "Seated, new to it" } else { "Seated, knows it" })
  }

  if person.is_away { return (:away, "Away") }
  if not session.allows(person.id) { return (:left_out, "Left out") }

  span = plan.span_of(session)
  if person.arrives > span.start {
    return (:outside_hours, "Arrives at {time_label(person.arrives)}")
  }

  if person.leaves < span.end {
    return (:outside_hours, "Leaves at {time_label(person.leaves)}")
  }

  if not session.audience.admits(is_new) {
    return (:unsuited, if is_new { "Hasn't played it yet" } else { "Has already played it" })
  }

  for other in schedule.itinerary(person.id) {
    if other.span.overlaps(span) {
      verb = if other.game.designer == person.id { "Running" } else { "Playing" }
      return (:busy, "{verb} {other.game.title}")
    }

    is_later_test = other.session.audience is :newcomers and other.span.start > span.start
    if is_later_test and other.game.id == session.game {
      return (:saved, "Saved for first impressions at {time_label(other.span.start)}")
    }
  }

  is_untaught = span.minutes() == session.play_minutes
  if is_new and is_untaught and players.size < session.most {
    // While cards are out, a spare seat may stay empty though there's time.
    if plan.day().handouts is not none { return (:free, "New, and would need teaching") }
    return (:unsuited, "New, with no time to teach")
  }

  // They aren't in the count that the session gives, so they mustn't look free.
  is_short = plan.shortfalls.get(session.id) is some(:too_few(_))
  if is_new and is_short and not has_time_to_teach(plan, session) {
    return (:unsuited, "New, with no time to teach")
  }

  (:free, "Free")
}

// Whether a session that can't fill could have its table and designer for all the time on its card.
fn has_time_to_teach(plan: Plan, session: Session) -> Bool {
  (designer, span) = (plan.day().game(session.game).designer, plan.span_of(session))
  plan.day().person(designer).is_here_for(span) and not plan.schedule.sittings.any(other => {
    other.span.overlaps(span)
      and (other.session.table == session.table or other.game.designer == designer)
  })
}
