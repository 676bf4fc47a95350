import ./drawn_days { odd_day }
import ./fixtures { at, book, room, set_away, set_hours }

test "the board has whole hours, and grows to fit people and sessions" {
  var day = room(3)
  set_hours(edit day, 0, at(9, minute: 45), at(12))
  book(edit day, 0, at(18, minute: 15), (1, 1))
  expect board_hours(day).label() == "9:00–20:00"
  expect board_hours(Day("Empty")).label() == "10:00–17:00"
}

test "someone who's away doesn't stretch the board, though their sessions stay on it" {
  var day = room(3)
  set_hours(edit day, 0, at(7), at(23))
  set_away(edit day, 0)
  expect board_hours(day).label() == "10:00–18:00"
  book(edit day, 0, at(19), (1, 1))
  expect board_hours(day).label() == "10:00–20:00"
}

test "only sessions that overlap on a table share its column" {
  var day = room(3)
  for start in [10, 11, 12, 15] { book(edit day, 0, at(start), (3, 3)) }
  book(edit day, 1, at(10), (3, 3))
  places = placements(Plan.of(day)).map(it => (it.column, it.lane, it.lanes))
  expect places == [(0, 0, 2), (0, 1, 2), (0, 0, 2), (0, 0, 1), (1, 0, 1)]
}

test "each session has one card, and no card hides another" (seed: u64) {
  day = odd_day(seed, 6, 10)
  cards = placements(Plan.of(day))
  expect cards.map(it => it.session) == day.sessions.values()
  for index, card in cards {
    expect day.tables.keys()[card.column] == card.session.table and 0 <= card.lane < card.lanes
    for other in cards[..index] {
      if other.column != card.column or not other.span.overlaps(card.span) { continue }
      expect other.lane != card.lane and other.lanes == card.lanes
    }
  }
}
