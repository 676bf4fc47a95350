import ./fixtures { at, book, people, room, set_hours, set_known_by }

test "teaching is added only while someone is new" {
  var day = room(6)
  set_known_by(edit day, 0, [5])
  sessions = [10, 12, 14].map(hour => book(edit day, 0, at(hour), (2, 2)))
  var schedule = Schedule(day)
  expect schedule.seat(sessions[0], people([3, 5]))
  expect schedule.seat(sessions[1], people([3, 5]))
  expect schedule.seat(sessions[2], people([3, 4]))
  expect schedule.sittings.map(it => it.newcomers) == [people([3]), people([]), people([4])]
  expect schedule.sittings.map(it => it.span.end) == [675, 780, 915]
}

test "a morning's game rules out a first impression, and qualifies for an experienced table" {
  var day = room(5)
  morning = book(edit day, 0, at(10), (1, 1))
  fresh = book(edit day, 0, at(12), (1, 1), audience: :newcomers)
  deep = book(edit day, 0, at(14), (1, 1), audience: :experienced)
  var schedule = Schedule(day)
  expect schedule.seat(morning, people([3]))
  expect not schedule.seat(fresh, people([3]))
  expect schedule.seat(fresh, people([4]))
  expect not schedule.seat(deep, people([2]))
  expect schedule.seat(deep, people([3]))
}

test "teaching time counts toward overlaps, for players, designers and tables" {
  var day = room(5)
  first = book(edit day, 0, at(10), (1, 1))
  same_table = book(edit day, 2, at(11), (1, 1), table: 0)
  beside = book(edit day, 1, at(11), (1, 1))
  straight_after = book(edit day, 2, at(11, minute: 15), (2, 2), table: 0)
  var schedule = Schedule(day)
  expect schedule.seat(first, people([3]))
  expect not schedule.seat(same_table, people([4]))
  expect not schedule.seat(beside, people([3]))
  expect not schedule.seat(beside, people([0]))
  expect schedule.seat(beside, people([4]))
  expect schedule.seat(straight_after, people([0, 3]))
}

test "a player or a designer may stay to the minute, but no longer" {
  for person in [0, 3] {
    for (arrives, leaves, fits) in [(600, 675, true), (600, 674, false), (601, 675, false)] {
      var day = room(4)
      set_hours(edit day, person, arrives, leaves)
      session = book(edit day, 0, at(10), (1, 1))
      var schedule = Schedule(day)
      expect schedule.seat(session, people([3])) == fits
    }
  }
}

test "players have to be in range, all different, and not the designer" {
  var day = room(7)
  session = book(edit day, 0, at(10), (2, 3))
  var schedule = Schedule(day)
  expect not schedule.seat(session, people([3]))
  expect not schedule.seat(session, people([3, 4, 5, 6]))
  expect not schedule.seat(session, people([3, 3]))
  expect not schedule.seat(session, people([3, 0]))
  expect schedule.seat(session, people([3, 4]))
}

test "sessions that start together are seated in either order, but not after a later one" {
  var day = room(6)
  early = book(edit day, 2, at(10), (1, 1))
  together = [0, 1].map(game => book(edit day, game, at(12), (1, 1)))
  var schedule = Schedule(day)
  first = each(0, 1)
  expect schedule.seat(together[first], people([3]))
  expect schedule.seat(together[1 - first], people([4]))
  expect not schedule.seat(early, people([5]))
}
