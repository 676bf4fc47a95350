import ./fixtures { at, book, owing, people, players, room, seating }
import ./wording

test "a seat goes by the carried balance and today's together" {
  var day = room(3)
  id = book(edit day, 2, at(10), (1, 1))
  book(edit day, 0, at(14), (1, 1))
  day.put_session(Session { ..day.sessions_in_order()[1], asked_for: people([2]) })

  // Ann owes 75 minutes for this afternoon.
  expect players(Plan.of(owing(day, [(1, 60)], to: 2)), id) == people([0])
  expect players(Plan.of(owing(day, [(1, 90)], to: 2)), id) == people([1])
  expect players(Plan.of(owing(day, [(0, 30), (1, 90)], to: 2)), id) == people([0])
  expect players(Plan.of(owing(day, [(1, 1 << 56)], to: 2)), id) == people([1])
}

test "a carried debt decides between two who were asked for, and wins a seat that needs a lesson" {
  var day = room(4)
  debtor = each(1, 2)
  id = book(edit day, 0, at(10), (1, 1))
  book(edit day, 0, at(14), (1, 1), audience: :experienced)
  if each(false, true) {
    day.put_session(Session { ..day.session(id), asked_for: people([1, 2]) })
  }

  expect seating(owing(day, [(debtor, 300)], to: 0)) == [[debtor], [debtor]]
}

test "someone with no game owes no time, whatever they carried over" {
  var day = room(4)
  id = book(edit day, 0, at(10), (1, 1))
  expect players(Plan.of(owing(day, [(1, 60), (3, 600)], to: 0)), id) == people([1])
}

test "a proposal that drops a locked player is set aside" {
  var day = room(5)
  other = book(edit day, 0, at(10), (1, 1))
  var locked = copy day.session(book(edit day, 1, at(10, minute: 30), (1, 2)))
  locked.lock(people([3, 4]))
  proposed = Map.of_pairs([(other, people([3])), (locked.id, people([4]))])
  proposal = Proposal { players: proposed, shortfalls: Map() }
  plan = Plan.checked(day.with_sessions([locked]), proposal)
  expect players(plan, other) == [] and players(plan, locked.id) == people([3, 4])
  expect plan.shortfalls.get(other) == :refused
}

test "whatever is proposed, a session has a reason just if it doesn't go ahead" {
  var day = room(5)
  [seated, clashing, forgotten, short] =
    [0, 1, 2, 2].map(it => book(edit day, it, at(10), (1, 1))) else panic("there are four")
  plan = Plan.checked(day, Proposal {
    players: Map.of([seated, clashing], id => (id, people([3]))),
    shortfalls: Map.of([seated, short], id => (id, Shortfall.too_few(0))),
  })

  expect day.sessions.keys().map(id => players(plan, id)) == [people([3]), [], [], []]
  expect plan.shortfalls.keys() == [clashing, forgotten, short]
  expect plan.shortfalls.values() == [:refused, :refused, :too_few(0)]
  expect wording.why_unfilled(plan, day.session(clashing)) == "No seating was found."
}
