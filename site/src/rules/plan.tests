import ./fixtures { at, book, people, players, room }
import ./wording

test "a proposal that drops a locked player is set aside" {
  var day = room(5)
  other = book(edit day, 0, at(10), (1, 1))
  var locked = copy day.session(book(edit day, 1, at(10, minute: 30), (1, 2)))
  locked.lock(people([3, 4]))
  proposed = Map.of_pairs([(other, people([3])), (locked.id, people([4]))])
  proposal = Proposal { players: proposed, shortfalls: Map() }
  plan = Plan.checked(day.with_sessions([locked]), proposal)
  expect players(plan, other) == [] and players(plan, locked.id) == people([3, 4])
  expect plan.shortfalls.get(other) == :refused
}

test "whatever is proposed, a session has a reason just if it doesn't go ahead" {
  var day = room(5)
  [seated, clashing, forgotten, short] =
    [0, 1, 2, 2].map(it => book(edit day, it, at(10), (1, 1))) else panic("there are four")
  plan = Plan.checked(day, Proposal {
    players: Map.of([seated, clashing], id => (id, people([3]))),
    shortfalls: Map.of([seated, short], id => (id, Shortfall.too_few(0))),
  })

  expect day.sessions.keys().map(id => players(plan, id)) == [people([3]), [], [], []]
  expect plan.shortfalls.keys() == [clashing, forgotten, short]
  expect plan.shortfalls.values() == [:refused, :refused, :too_few(0)]
  expect wording.why_unfilled(plan, day.session(clashing)) == "No seating was found."
}
