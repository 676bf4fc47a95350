import ./fixtures { at, book, room, set_hours, set_known_by }

test "a newcomer can't join if teaching them would keep someone else too late" {
  var day = room(5)
  set_known_by(edit day, 0, [3])
  set_hours(edit day, 3, at(10), at(11))
  book(edit day, 0, at(10), (1, 2))
  var draft = Draft(day)
  expect draft.join(0, 0) and draft.join(3, 0)
  expect not draft.join(4, 0)
  expect draft.players(0) == [3] and draft.span(0).end == at(11)
  expect draft.leave(3, 0) and draft.join(4, 0)
  expect draft.span(0).end == at(11, minute: 15)
}

test "a later seat limits what someone can join or leave earlier" {
  var day = room(5)
  book(edit day, 0, at(10), (1, 2))
  book(edit day, 0, at(12), (1, 2), audience: :newcomers)
  book(edit day, 0, at(14), (1, 2), audience: :experienced)
  var draft = Draft(day)
  expect draft.join(3, 1) and not draft.join(3, 0)
  expect draft.join(4, 0) and draft.join(4, 2) and not draft.leave(4, 0)
}
