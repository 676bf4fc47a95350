// Where things go on the board, which has a column for each table and time running down it.
import ./clock { Span, hour }
import ./day { Day, Session }
import ./plan { Plan }

const usual_hours = Span { start: 10 * hour, end: 17 * hour }

// Sessions that overlap on a table share its column, each in one of several lanes.
pub data Placement { session: Session, span: Span, column: Int, lane: Int = 0, lanes: Int = 1 }

// Returns the whole hours that take in every session's playing time, and the stay of everyone who
// isn't away.
pub fn board_hours(day: Day) -> Span {
  spans = day.attending().map(person => person.hours())
    + day.sessions.values().map(session => session.span(0))
  start = spans.map(span => span.start).min() else return usual_hours
  end = spans.map(span => span.end).max() else return usual_hours
  Span { start: start / hour * hour, end: min(end.ceil_div(hour) * hour, clock.midnight) }
}

pub fn percent_of(minutes: Int, hours: Span) -> F64 { 100.0 * F64(minutes) / F64(hours.minutes()) }

// The order doesn't depend on where a session is, so a card keeps the focus as it's moved.
pub fn placements(plan: Plan) -> List<Placement> {
  sessions = plan.day().sessions_in_order()
  var placed = List<Placement>()
  for column, table in plan.day().tables.keys() {
    var cluster = List<Placement>()
    for session in sessions.filter(it => it.table == table) {
      span = plan.span_of(session)
      if not cluster.any(other => other.span.overlaps(span)) {
        placed += in_lanes(replace(edit cluster, []))
      }

      cluster.push(Placement { session, span, column })
    }

    placed += in_lanes(cluster)
  }

  placed.sorted_by(placement => Int(placement.session.id))
}

fn in_lanes(take cluster: List<Placement>) -> List<Placement> {
  var lane_ends = List<Int>()
  for edit placement in cluster {
    placement.lane = lane_ends.find_where(end => end <= placement.span.start) else lane_ends.size
    if placement.lane == lane_ends.size { lane_ends.push(0) }
    lane_ends[placement.lane] = placement.span.end
  }

  cluster.map(placement => Placement { ..placement, lanes: lane_ends.size })
}
