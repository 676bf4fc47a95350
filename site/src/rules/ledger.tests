import ./fixtures { at, book, people, room, set_known_by }
import ./schedule { Schedule }

test "each player gives a sitting's length, with its teaching, to the designer" {
  var day = room(5)
  set_known_by(edit day, 1, [0, 3])
  taught = book(edit day, 0, at(10), (3, 3))
  known = book(edit day, 1, at(12), (2, 2), play_minutes: 40)
  var schedule = Schedule(day)
  expect schedule.seat(taught, people([1, 3, 4]))
  expect schedule.seat(known, people([0, 3]))

  ledger = Ledger.of(schedule.sittings)
  everyone = day.people.keys()
  expect everyone.map(person => ledger.given_by(person)) == [40, 75, 0, 115, 75]
  expect everyone.map(person => ledger.received_by(person)) == [225, 80, 0, 0, 0]
  expect everyone.map(person => ledger.balance(person)) == [-185, -5, 0, 115, 75]
  expect ledger.totals() == (305, 305)
}

expect Ledger.of([]).totals() == (0, 0)
