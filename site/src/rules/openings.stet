// Tries a session at other times, to find where it would fill.
import ./clock { quarter_hour }
import ./day { Day, Session }
import ./layout
import ./plan { Plan }

// The session as it would be at a time where it fills. It's costly if another then can't.
pub data Opening { session: Session, is_costly: Bool }

// Each time that's tried takes a whole plan, which is a tenth of a second for 60 people and 60
// sessions. So the page searches without being asked only on a day that's well short of that.
pub fn is_quick_to_search(day: Day) -> Bool { day.people.size * day.sessions.size <= 1000 }

// Returns every start that keeps the session on the board, the nearest to its own first.
pub fn starts_to_try(day: Day, session: Session) -> List<Int> {
  hours = layout.board_hours(day)
  List
    .filled_by(hours.minutes() / quarter_hour, at => hours.start + at * quarter_hour)
    .filter(start => start + session.play_minutes <= hours.end)
    .sorted_by(start => (start - session.start).abs())
}

// Returns an opening for each table where the session would fill at this time without lying on
// another. Its own table comes first.
pub fn openings_at(plan: Plan, session: Session, start: Int) -> List<Opening> {
  day = plan.day()
  options = on_each_table(day, session, start).filter(option => has_table_to_itself(day, option))

  // One clear table seats the same people as another, so one plan answers for all of them.
  first = options.first() else return []
  trial = Plan.of(day.with_sessions([first]))
  if not trial.fills(session.id) { return [] }
  is_costly = empties_another(plan, trial)
  options.map(option => Opening { session: option, is_costly })
}

// Returns the session at the nearest opening that isn't costly, if the day is quick to search.
pub fn good_place(plan: Plan, session: Session) -> Session? {
  if not is_quick_to_search(plan.day()) { return none }
  clear_moves(plan.day(), session).first_where(moved => is_good_move(plan, moved))
}

// Returns the moves that might fill the session, the best first. Those to a clear table come before
// any that lie on teaching time, or on a session that can't fill.
pub fn moves_to_try(plan: Plan, session: Session) -> List<Session> {
  day = plan.day()
  clear_moves(day, session)
    + starts_to_try(day, session)
      .flat_map(start => on_each_table(day, session, start))
      .filter(moved => not has_table_to_itself(day, moved) and not lies_on_play(plan, moved))
}

pub fn is_good_move(plan: Plan, moved: Session) -> Bool {
  // The session fills, and every one that went ahead still does.
  spec after = Plan.of(plan.day().with_sessions([moved]))
  claim result
    == (after.fills(moved.id) and every it in plan.schedule.sittings { after.fills(it.session.id) })

  trial = Plan.of(plan.day().with_sessions([moved]))
  trial.fills(moved.id) and not empties_another(plan, trial)
}

fn empties_another(plan: Plan, trial: Plan) -> Bool {
  proved require every id, _ in plan.day().sessions { trial.day().sessions.has(id) }
  claim result == any sitting in plan.schedule.sittings { not trial.fills(sitting.session.id) }

  trial.unfilled().any(other => plan.fills(other.id))
}

// It has one table for each start, since one clear table seats the same people as another.
fn clear_moves(day: Day, session: Session) -> List<Session> {
  starts_to_try(day, session).filter_map(start => {
    on_each_table(day, session, start).filter(it => has_table_to_itself(day, it)).first()
  })
}

// Its own table comes first, and then the rest from the left.
fn on_each_table(day: Day, session: Session, start: Int) -> List<Session> {
  day.tables.keys()
    .sorted_by(table => table != session.table)
    .map(table => Session { ..session, table, start })
}

// Whether it overlaps a session that goes ahead on its table, even if neither is taught. The two
// can't both fill, so this saves a plan.
fn lies_on_play(plan: Plan, session: Session) -> Bool {
  plan.schedule.sittings.any(other => {
    other.session.id != session.id
      and other.session.table == session.table
      and other.session.span(0).overlaps(session.span(0))
  })
}

fn has_table_to_itself(day: Day, session: Session) -> Bool {
  span = day.longest_span(session)
  not day.sessions.any((id, other) => {
    id != session.id and other.table == session.table and day.longest_span(other).overlaps(span)
  })
}
