import ./fixtures { at, book, day_that_needs_ed_taught, owing, people, players, room, seating }
import ./fixtures { set_hours, set_known_by }
import ./wording

test "the morning's seat goes to the one who can stay for the experienced table" {
  var day = room(5)
  for person in [1, 2, 3] { set_hours(edit day, person, at(10), at(12)) }
  lesson = book(edit day, 0, at(10), (1, 1))
  deep = book(edit day, 0, at(14), (1, 1), audience: :experienced)
  plan = Plan.of(day)
  expect players(plan, lesson) == people([4]) and players(plan, deep) == people([4])
}

test "a designer and a scarce player are taken from a table that can replace them" {
  var day = room(5)
  set_known_by(edit day, 1, [2])
  first = book(edit day, 0, at(10), (2, 2))
  second = book(edit day, 1, at(10, minute: 30), (1, 1), audience: :experienced)
  plan = Plan.of(day)
  expect players(plan, first) == people([3, 4]) and players(plan, second) == people([2])
}

test "a seat goes by the carried balance and today's together" {
  var day = room(3)
  id = book(edit day, 2, at(10), (1, 1))
  book(edit day, 0, at(14), (1, 1))
  day.put_session(Session { ..day.sessions_in_order()[1], asked_for: people([2]) })

  // Ann owes 75 minutes for this afternoon.
  expect players(Plan.of(owing(day, [(1, 60)], to: 2)), id) == people([0])
  expect players(Plan.of(owing(day, [(1, 90)], to: 2)), id) == people([1])
  expect players(Plan.of(owing(day, [(0, 30), (1, 90)], to: 2)), id) == people([0])
  expect players(Plan.of(owing(day, [(1, 1 << 56)], to: 2)), id) == people([1])
}

test "a carried debt decides between two who were asked for, and wins a seat that needs a lesson" {
  var day = room(4)
  debtor = each(1, 2)
  id = book(edit day, 0, at(10), (1, 1))
  book(edit day, 0, at(14), (1, 1), audience: :experienced)
  if each(false, true) {
    day.put_session(Session { ..day.session(id), asked_for: people([1, 2]) })
  }

  expect seating(owing(day, [(debtor, 300)], to: 0)) == [[debtor], [debtor]]
}

test "someone with no game owes no time, whatever they carried over" {
  var day = room(4)
  id = book(edit day, 0, at(10), (1, 1))
  expect players(Plan.of(owing(day, [(1, 60), (3, 600)], to: 0)), id) == people([1])
}

test "a newcomer is taught in place of someone who leaves, however many came for the morning" {
  var day = day_that_needs_ed_taught()
  for guest in 0..each(0, 9, 100) { set_hours(edit day, 5 + guest, at(10), at(12)) }
  plan = Plan.of(day)
  expect seating(day) == [[2, 3, 4], [2, 3, 4]]
  lesson = plan.schedule.sittings[0]
  expect lesson.span.label() == "13:00–14:15" and lesson.newcomers == people([4])
  expect plan.ledger.totals() == (405, 405)
}

test "someone who was asked for keeps their seat, though a later session then can't fill" {
  var day = day_that_needs_ed_taught()
  day.put_session(Session { ..day.sessions_in_order()[0], asked_for: people([1]) })
  plan = Plan.of(day)
  expect seating(day) == [[1, 2, 3], []]
  expect plan.schedule.sittings[0].span.label() == "13:00–14:00"
  expect plan.ledger.totals() == (180, 180)
}

test "one lesson teaches the players of two later sessions" {
  var day = room(5, games: 1)
  set_hours(edit day, 1, at(10), at(16))
  book(edit day, 0, at(11), (3, 3))
  book(edit day, 0, at(14), (2, 2), audience: :experienced)
  book(edit day, 0, at(16, minute: 30), (3, 3), audience: :experienced)
  plan = Plan.of(day)
  expect seating(day) is [[2, 3, 4], [_, _], [2, 3, 4]]
  expect plan.ledger.totals() == (525, 525)
}

test "a second session gains teaching time, so that a third has its players" {
  var day = room(4, games: 1)
  set_hours(edit day, 1, at(10), at(15))
  book(edit day, 0, at(10, minute: 30), (2, 2))
  book(edit day, 0, at(14), (2, 2))
  book(edit day, 0, at(16), (2, 2), audience: :experienced)
  expect seating(day) is [[_, _], [2, 3], [2, 3]]
}

test "a lesson may run into another game's session, if someone else can play that" {
  var day = room(4, games: 2)
  set_known_by(edit day, 0, [1])
  book(edit day, 0, at(11), (1, 1))
  book(edit day, 1, at(12), (1, 1), audience: :newcomers)
  book(edit day, 0, at(14), (2, 2), audience: :experienced)
  plan = Plan.of(day)
  expect seating(day) is [[2], [3], [1, 2]] | [[3], [2], [1, 3]]
  expect plan.schedule.sittings[0].span.label() == "11:00–12:15"
  expect plan.ledger.totals() == (270, 270)
}

test "three tables change their players, to free a designer and the one who knows their game" {
  var day = room(6)
  set_hours(edit day, 1, at(10), at(14))
  set_known_by(edit day, 2, [1, 5])
  for (game, hour) in [(1, 10), (0, 11), (0, 13)] {
    book(edit day, game, at(hour), (2, 2), audience: :newcomers)
  }

  book(edit day, 2, at(14), (1, 1), audience: :experienced)
  plan = Plan.of(day)
  expect seating(day) == [[3, 4], [2, 5], [3, 4], [5]]
  expect plan.ledger.totals() == (510, 510)
}

test "a session that fills by reseating has the people it asked for, if it can" {
  var day = room(6, games: 1)
  set_hours(edit day, 1, at(10), at(14))
  set_known_by(edit day, 0, [1, 2, 3])
  book(edit day, 0, at(13), (3, 3))
  id = book(edit day, 0, at(16), (3, 3), audience: :experienced)
  day.put_session(Session { ..day.session(id), asked_for: people([1, 4, 5]) })
  expect seating(day) is [[_, 4, 5], [_, 4, 5]]
}

test "someone who's asked for is taught, though that means new players for two other tables" {
  var day = room(5, games: 2)
  set_known_by(edit day, 0, [2])
  set_known_by(edit day, 1, [0, 2, 4])
  book(edit day, 0, at(12), (1, 1))
  book(edit day, 1, at(13), (2, 2), audience: :experienced)
  id = book(edit day, 0, at(15), (1, 1), audience: :experienced)
  day.put_session(Session { ..day.session(id), asked_for: people([3]) })
  expect seating(day) == [[3], [2, 4], [3]]
}

test "if reseating could fill either of two sessions, the one whose turn is first gets it" {
  var day = day_that_needs_ed_taught()
  var later =
    copy day.session(book(edit day, 0, at(16, minute: 30), (3, 3), audience: :experienced))
  expect seating(day) == [[2, 3, 4], [2, 3, 4], []]
  later.lock(people([2, 3, 4]))
  expect seating(day.with_sessions([later])) == [[2, 3, 4], [], [2, 3, 4]]
}

test "a proposal that drops a locked player is set aside" {
  var day = room(5)
  other = book(edit day, 0, at(10), (1, 1))
  var locked = copy day.session(book(edit day, 1, at(10, minute: 30), (1, 2)))
  locked.lock(people([3, 4]))
  proposed = Map.of_pairs([(other, people([3])), (locked.id, people([4]))])
  proposal = Proposal { players: proposed, shortfalls: Map() }
  plan = Plan.checked(day.with_sessions([locked]), proposal)
  expect players(plan, other) == [] and players(plan, locked.id) == people([3, 4])
  expect plan.shortfalls.get(other) == :refused
}

test "whatever is proposed, a session has a reason just if it doesn't go ahead" {
  var day = room(5)
  [seated, clashing, forgotten, short] =
    [0, 1, 2, 2].map(it => book(edit day, it, at(10), (1, 1))) else panic("there are four")
  plan = Plan.checked(day, Proposal {
    players: Map.of([seated, clashing], id => (id, people([3]))),
    shortfalls: Map.of([seated, short], id => (id, Shortfall.too_few(0))),
  })

  expect day.sessions.keys().map(id => players(plan, id)) == [people([3]), [], [], []]
  expect plan.shortfalls.keys() == [clashing, forgotten, short]
  expect plan.shortfalls.values() == [:refused, :refused, :too_few(0)]
  expect wording.why_unfilled(plan, day.session(clashing)) == "No seating was found."
}
