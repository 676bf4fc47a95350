import ./day { Session }
import ./fixtures { at, book, people, players, room, set_hours }
import ./plan { Plan }

test "designers pay each other back before a guest is asked" {
  var day = room(6)
  for game in 0..3 { book(edit day, game, at(10 + 2 * game), (2, 2)) }
  ledger = Plan.of(day).ledger
  expect day.people.keys().map(person => ledger.given_by(person)) == [150, 150, 150, 0, 0, 0]
  expect day.people.keys().all(person => ledger.balance(person) == 0)
}

test "a designer whose own session comes later still pays for it in the morning" {
  var day = room(4)
  morning = book(edit day, 0, at(10), (1, 1))
  book(edit day, 2, at(14), (1, 1))
  expect players(Plan.of(day), morning) == people([2])
}

test "the host's wishes outrank the balance, but not the rules" {
  var day = room(6)
  set_hours(edit day, 4, at(12), at(18))
  id = book(edit day, 0, at(10), (2, 2))
  book(edit day, 1, at(14), (1, 1))
  day.put_session(Session {
    ..day.session(id),
    asked_for: people([4, 5]),
    left_out: people([1, 2]),
  })

  expect players(Plan.of(day), id) == people([3, 5])
}

test "a designer who has received nothing isn't asked before a guest" {
  var day = room(4)
  id = book(edit day, 0, at(10), (1, 1))
  expect players(Plan.of(day), id) == people([3])
}
