// Why each person is, or isn't, at a session's table.
import ./clock { time_label }
import ./day { Person, Session }
import ./plan { Plan }

pub type Status = seated | free | saved | busy | unsuited | away | outside_hours | left_out

pub data Standing { person: Person, status: Status, note: Text }

// Returns everyone but the game's designer.
pub fn roster(plan: Plan, session: Session) -> List<Standing> {
  designer = plan.day().game(session.game).designer
  plan.day().people.values().filter(person => person.id != designer).map(person => {
    (status, note) = explain(plan, session, person)
    Standing { person, status, note }
  })
}

fn explain(plan: Plan, session: Session, person: Person) -> (Status, Text) {
  schedule = plan.schedule
  is_new = schedule.is_new(person.id, plan.day().game(session.game), session.start)
  players = schedule.sitting(session.id)?.players else []
  if players.has(person.id) {
    return (:seated, if is_new { "Seated, new to it" } else { "Seated, knows it" })
  }

  if person.is_away { return (:away, "Away") }
  if not session.allows(person.id) { return (:left_out, "Left out") }

  span = plan.span_of(session)
  if person.arrives > span.start {
    return (:outside_hours, "Arrives at {time_label(person.arrives)}")
  }

  if person.leaves < span.end {
    return (:outside_hours, "Leaves at {time_label(person.leaves)}")
  }

  if not session.audience.admits(is_new) {
    return (:unsuited, if is_new { "Hasn't played it yet" } else { "Has already played it" })
  }

  for other in schedule.itinerary(person.id) {
    if other.span.overlaps(span) {
      verb = if other.game.designer == person.id { "Running" } else { "Playing" }
      return (:busy, "{verb} {other.game.title}")
    }

    is_later_test = other.session.audience is :newcomers and other.span.start > span.start
    if is_later_test and other.game.id == session.game {
      return (:saved, "Saved for first impressions at {time_label(other.span.start)}")
    }
  }

  if not (is_new and is_teaching_in_the_way(plan, session)) { return (:free, "Free") }

  // While cards are out, a spare seat may stay empty though there's time.
  if plan.fills(session.id) and plan.day().handouts is not none {
    return (:free, "New, and would need teaching")
  }

  (:unsuited, "New, with no time to teach")
}

// Whether newcomers are missing from a spare seat, or from the count of a session that's short of
// players, because they'd have to be taught.
fn is_teaching_in_the_way(plan: Plan, session: Session) -> Bool {
  if plan.schedule.sitting(session.id) is some(sitting) {
    return sitting.newcomers.is_empty() and sitting.players.size < session.most
  }

  plan.shortfalls.get(session.id) is some(:too_few(_)) and not has_time_to_teach(plan, session)
}

// Whether a session that can't fill could have its table and designer for all the time on its card.
fn has_time_to_teach(plan: Plan, session: Session) -> Bool {
  (designer, span) = (plan.day().game(session.game).designer, plan.span_of(session))
  plan.day().person(designer).is_here_for(span) and not plan.schedule.sittings.any(other => {
    other.span.overlaps(span)
      and (other.session.table == session.table or other.game.designer == designer)
  })
}
