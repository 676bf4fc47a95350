import ./fixtures { at, book, players, room, seating, set_known_by }
import ./plan { Plan }

test "a first-impression test's spare seats are filled before an earlier table's" {
  var day = room(6)
  morning = book(edit day, 0, at(10), (1, 5))
  afternoon = book(edit day, 0, at(14), (1, 3), audience: :newcomers)
  plan = Plan.of(day)
  expect (players(plan, morning).size, players(plan, afternoon).size) == (2, 3)
}

test "tables that run together share the spare players" {
  var day = room(8)
  sessions = [0, 1].map(game => book(edit day, game, at(10), (1, 6)))
  plan = Plan.of(day)
  expect sessions.map(id => players(plan, id).size) == [3, 3]
}

test "after reseating, a first-impression test still has the first pick of the spare players" {
  var day = room(6, games: 2)
  set_known_by(edit day, 1, [2, 5])
  book(edit day, 1, at(11), (2, 3))
  book(edit day, 0, at(12), (1, 2), audience: :newcomers)
  book(edit day, 1, at(14), (3, 5), audience: :experienced)
  expect seating(day).map(it => it.size) == [2, 2, 3]
}
