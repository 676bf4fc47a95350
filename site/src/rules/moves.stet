// What the host's gestures do to a session. They all keep it on the board.
import ./clock { quarter_hour }
import ./day { Day, Session, longest_play, shortest_play }
import ./layout

pub fn column_of(day: Day, session: Session) -> Int {
  day.tables.keys().find(session.table) else panic("a session has a table")
}

pub fn nearest_quarter(minutes: Int) -> Int {
  (minutes + quarter_hour / 2).floor_div(quarter_hour) * quarter_hour
}

pub fn moved(day: Day, session: Session, column: Int, start: Int) -> Session {
  hours = layout.board_hours(day)
  tables = day.tables.keys()
  latest = (hours.end - session.play_minutes) / quarter_hour * quarter_hour
  Session {
    ..session,
    table: tables[column.clamp(0, tables.size - 1)],
    start: max(hours.start, min(nearest_quarter(start), latest)),
  }
}

pub fn lengthened(day: Day, session: Session, minutes: Int) -> Session {
  room = layout.board_hours(day).end - session.start
  wanted = session.play_minutes + nearest_quarter(minutes)
  Session { ..session, play_minutes: min(wanted, room).clamp(shortest_play, longest_play) }
}
