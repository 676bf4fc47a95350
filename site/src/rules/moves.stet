// What the host's gestures do to a session. They all keep it on the board.
import ./clock { quarter_hour }
import ./day { Day, Session, SessionId, can_start_at, longest_play, shortest_play }
import ./layout

// A point on the board.
pub data Spot { column: Int, time: Int }

// What a drag has hold of.
pub type Grip = card(SessionId) | bottom_edge(SessionId) | bare_table

pub fn dragged(day: Day, grip: Grip, from: Spot, to: Spot) -> Session? {
  distance = to.time - from.time
  match grip {
    :card(id) => moved(day, day.session(id), to.column, day.session(id).start + distance)
    :bottom_edge(id) => lengthened(day, day.session(id), distance)
    :bare_table => {
      sliver = Session { ..try fresh_session(day), play_minutes: shortest_play }
      placed = moved(day, sliver, from.column, min(from.time, to.time))
      lengthened(day, placed, max(from.time, to.time) - placed.span(0).end)
    }
  }
}

pub fn column_of(day: Day, session: Session) -> Int {
  day.tables.keys().find(session.table) else panic("a session has a table")
}

fn nearest_quarter(minutes: Int) -> Int {
  (minutes + quarter_hour / 2).floor_div(quarter_hour) * quarter_hour
}

pub fn moved(day: Day, session: Session, column: Int, start: Int) -> Session {
  claim can_start_at(result.start) and day.tables.has(result.table)
  claim result == Session { ..session, table: result.table, start: result.start }

  hours = layout.board_hours(day)
  tables = day.tables.keys()
  latest = (hours.end - session.play_minutes) / quarter_hour * quarter_hour
  Session {
    ..session,
    table: tables[column.clamp(0, tables.size - 1)],
    start: max(hours.start, min(nearest_quarter(start), latest)),
  }
}

pub fn lengthened(day: Day, session: Session, minutes: Int) -> Session {
  claim result == Session { ..session, play_minutes: result.play_minutes }

  room = layout.board_hours(day).end - session.start
  wanted = session.play_minutes + nearest_quarter(minutes)
  Session { ..session, play_minutes: min(wanted, room).clamp(shortest_play, longest_play) }
}

// Returns a session to start from, of the game that has the fewest so far. Games whose designers
// are away come last. It's none until the day has a game and a table.
pub fn fresh_session(day: Day) -> Session? {
  claim if result is some(fresh) { can_start_at(fresh.start) }

  game = try day.games.keys().min_by(id => {
    is_away = day.is_away(day.game(id).designer)
    (is_away, day.sessions.count((_, session) => session.game == id))
  })

  Session {
    id: SessionId(day.unused_id()),
    game,
    table: try day.tables.keys().first(),
    start: layout.board_hours(day).start,
    play_minutes: clock.hour,
    fewest: 2,
    most: 4,
    audience: :anyone,
  }
}
