import ./checks { is_accepted }
import ./day { Day, Session }
import ./drawn_days { crowded_day, handed_out_early, roomy, seeds, small_changed_days }
import ./drawn_days { small_days_with_latecomers, usual_day, with_a_few_wishes, with_a_past }
import ./fixtures { at, book, hand_out, owing, people, players, room, seating, set_away, set_hours }
import ./plan { Plan }

test "a seat goes by the carried balance and today's together" {
  var day = room(3)
  id = book(edit day, 2, at(10), (1, 1))
  book(edit day, 0, at(14), (1, 1))
  day.put_session(Session { ..day.sessions_in_order()[1], asked_for: people([2]) })

  // Ann owes 75 minutes for this afternoon.
  expect players(Plan.of(owing(day, [(1, 60)], to: 2)), id) == people([0])
  expect players(Plan.of(owing(day, [(1, 90)], to: 2)), id) == people([1])
  expect players(Plan.of(owing(day, [(0, 30), (1, 90)], to: 2)), id) == people([0])
  expect players(Plan.of(owing(day, [(1, 1 << 56)], to: 2)), id) == people([1])
}

test "a carried debt decides between two who were asked for, and wins a seat that needs a lesson" {
  var day = room(4)
  debtor = each(1, 2)
  id = book(edit day, 0, at(10), (1, 1))
  book(edit day, 0, at(14), (1, 1), audience: :experienced)
  if each(false, true) {
    day.put_session(Session { ..day.session(id), asked_for: people([1, 2]) })
  }

  expect seating(owing(day, [(debtor, 300)], to: 0)) == [[debtor], [debtor]]
}

test "someone with no game owes no time, whatever they carried over" {
  var day = room(4)
  id = book(edit day, 0, at(10), (1, 1))
  expect players(Plan.of(owing(day, [(1, 60), (3, 600)], to: 0)), id) == people([1])
}

test "a carried debt wins a new seat, but never one that was handed to someone else" {
  var day = room(5)
  debtor = each(1, 2)
  book(edit day, 0, at(10), (1, 1))
  day = owing(hand_out(day), [(debtor, 600)], to: 3)
  set_hours(edit day, 4, at(11), at(18))
  expect seating(day) == [[3]]
  set_away(edit day, 3)
  expect seating(day) == [[debtor]]
}

test "a debt that can't have one new seat, for a first impression's sake, still wins another" {
  var day = room(4)
  set_hours(edit day, 0, at(10), at(14))
  set_away(edit day, 1)
  book(edit day, 2, at(14), (1, 2), audience: :newcomers)
  day = hand_out(day)
  set_hours(edit day, 1, at(10), at(18))
  book(edit day, 2, at(10), (1, 1))
  book(edit day, 0, at(12), (1, 1))
  expect seating(day) == [[0], [2], [1, 3]]
  expect seating(owing(day, [(1, 600)], to: 3)) == [[0], [1], [1, 3]]
}

// Whether a session that goes ahead with nothing carried over loses anything to the carried
// minutes: its place, a seat that was asked for, or a player at a first-impression test.
fn is_worse_with_a_past(day: Day, seed: u64) -> Bool {
  (plain, carried) = (Plan.of(day).schedule, Plan.of(with_a_past(day, seed)).schedule)
  plain.sittings.any(before => {
    session = before.session
    after = carried.sitting(session.id) else return true
    session.asked_for.count(it => after.players.has(it))
        < session.asked_for.count(it => before.players.has(it))
      or (session.audience is :newcomers and after.players.size < before.players.size)
  })
}

test "on 2,000 days, carried minutes cost nothing that comes before the balance" {
  set_time_limit(5m)
  for seed in seeds(500) {
    for plain in [usual_day(seed), crowded_day(seed, 8, 10)] {
      for day in [plain, with_a_few_wishes(plain, seed)] {
        expect not is_worse_with_a_past(day, seed) and is_accepted(with_a_past(day, seed))
      }
    }
  }
}

test "on 6,000 days whose cards are out, carried minutes cost nothing that comes before the balance" {
  set_time_limit(5m)
  expect seeds(500).filter(seed => {
    large = [usual_day(seed), roomy(usual_day(seed))].map(it => handed_out_early(it, seed))
    (small_changed_days(seed) + small_days_with_latecomers(seed) + large).any(day => {
      is_worse_with_a_past(day, seed) or not is_accepted(with_a_past(day, seed))
    })
  }) == []
}
