import ./drawn_days { odd_day }
import ./fixtures { at, book, room, set_away }

type Column = Int where -1 <= it <= 3
type Minute = Int where -60 <= it <= 1500

test "a day takes any dragged session" (seed: u64, column: Column, from: Minute, to: Minute) {
  day = odd_day(seed, 4, 3)
  hours = layout.board_hours(day)
  var grips: List<Grip> = [:bare_table]
  for id, _ in day.sessions { grips += [:card(id), :bottom_edge(id)] }
  for grip in grips {
    session = dragged(day, grip, Spot { column: 0, time: from }, Spot { column, time: to })
      else panic("the day has a game and a table")
    expect day.with_sessions([session]).session(session.id) == session
    expect hours.start <= session.start < hours.end
  }
}

test "a new session is of a game whose designer is away only if there's no other" {
  var day = room(3, games: 2)
  book(edit day, 1, at(10), (1, 1))
  set_away(edit day, 0)
  expect fresh_session(day).map(it => Int(it.game)) == 1
  set_away(edit day, 1)
  expect fresh_session(day).map(it => Int(it.game)) == 0
}
