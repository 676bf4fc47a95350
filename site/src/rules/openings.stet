// Tries a session at other times, to find where it would fill.
import ./clock { quarter_hour }
import ./day { Day, Session }
import ./layout
import ./plan { Plan }

// The session as it would be at a time where it fills. It's costly if another then can't.
pub data Opening { session: Session, is_costly: Bool }

// Each time that's tried takes a whole plan, which is a tenth of a second for 60 people and 60
// sessions. So the page searches without being asked only on a day that's well short of that.
pub fn is_quick_to_search(day: Day) -> Bool { day.people.size * day.sessions.size <= 1000 }

// Returns every start that keeps the session on the board, the nearest to its own first.
pub fn starts_to_try(day: Day, session: Session) -> List<Int> {
  hours = layout.board_hours(day)
  List
    .filled_by(hours.minutes() / quarter_hour, at => hours.start + at * quarter_hour)
    .filter(start => start + session.play_minutes <= hours.end)
    .sorted_by(start => (start - session.start).abs())
}

// Returns an opening for each table where the session would fill at this time without lying on
// another. Its own table comes first.
pub fn openings_at(plan: Plan, session: Session, start: Int) -> List<Opening> {
  day = plan.day()
  options = day.tables.keys()
    .sorted_by(table => table != session.table)
    .map(table => Session { ..session, table, start })
    .filter(option => has_table_to_itself(day, option))

  // One clear table seats the same people as another, so one plan answers for all of them.
  first = options.first() else return []
  trial = Plan.of(day.with_sessions([first]))
  if not trial.fills(session.id) { return [] }
  is_costly = trial.unfilled().any(other => plan.fills(other.id))
  options.map(option => Opening { session: option, is_costly })
}

// Returns the session at the nearest opening that isn't costly, if the day is quick to search.
pub fn good_place(plan: Plan, session: Session) -> Session? {
  if not is_quick_to_search(plan.day()) { return none }
  for start in starts_to_try(plan.day(), session) {
    if good_place_at(plan, session, start) is some(placed) { return placed }
  }

  none
}

pub fn good_place_at(plan: Plan, session: Session, start: Int) -> Session? {
  openings_at(plan, session, start).first_where(opening => not opening.is_costly)?.session
}

fn has_table_to_itself(day: Day, session: Session) -> Bool {
  span = day.longest_span(session)
  not day.sessions.any((id, other) => {
    id != session.id and other.table == session.table and day.longest_span(other).overlaps(span)
  })
}
