import ./checks { could_fill_another, wishes }
import ./day { Session }
import ./drawn_days { crowded_day, odd_day, seeds, teaching_day, usual_day, with_a_few_wishes }
import ./drawn_days { with_wishes }
import ./fixtures { at, book, day_that_needs_ed_taught, people, room, seating, set_hours }
import ./fixtures { set_known_by }
import ./plan { Plan }
import ./planner
import ./schedule { Schedule }

test "a newcomer is taught in place of someone who leaves, however many came for the morning" {
  var day = day_that_needs_ed_taught()
  for guest in 0..each(0, 9, 100) { set_hours(edit day, 5 + guest, at(10), at(12)) }
  plan = Plan.of(day)
  expect seating(day) == [[2, 3, 4], [2, 3, 4]]
  lesson = plan.schedule.sittings[0]
  expect lesson.span.label() == "13:00–14:15" and lesson.newcomers == people([4])
  expect plan.ledger.totals() == (405, 405)
}

test "someone who was asked for keeps their seat, though a later session then can't fill" {
  var day = day_that_needs_ed_taught()
  day.put_session(Session { ..day.sessions_in_order()[0], asked_for: people([1]) })
  plan = Plan.of(day)
  expect seating(day) == [[1, 2, 3], []]
  expect plan.schedule.sittings[0].span.label() == "13:00–14:00"
  expect plan.ledger.totals() == (180, 180)
}

test "one lesson teaches the players of two later sessions" {
  var day = room(5, games: 1)
  set_hours(edit day, 1, at(10), at(16))
  book(edit day, 0, at(11), (3, 3))
  book(edit day, 0, at(14), (2, 2), audience: :experienced)
  book(edit day, 0, at(16, minute: 30), (3, 3), audience: :experienced)
  plan = Plan.of(day)
  expect seating(day) is [[2, 3, 4], [_, _], [2, 3, 4]]
  expect plan.ledger.totals() == (525, 525)
}

test "a second session gains teaching time, so that a third has its players" {
  var day = room(4, games: 1)
  set_hours(edit day, 1, at(10), at(15))
  book(edit day, 0, at(10, minute: 30), (2, 2))
  book(edit day, 0, at(14), (2, 2))
  book(edit day, 0, at(16), (2, 2), audience: :experienced)
  expect seating(day) is [[_, _], [2, 3], [2, 3]]
}

test "a lesson may run into another game's session, if someone else can play that" {
  var day = room(4, games: 2)
  set_known_by(edit day, 0, [1])
  book(edit day, 0, at(11), (1, 1))
  book(edit day, 1, at(12), (1, 1), audience: :newcomers)
  book(edit day, 0, at(14), (2, 2), audience: :experienced)
  plan = Plan.of(day)
  expect seating(day) is [[2], [3], [1, 2]] | [[3], [2], [1, 3]]
  expect plan.schedule.sittings[0].span.label() == "11:00–12:15"
  expect plan.ledger.totals() == (270, 270)
}

test "three tables change their players, to free a designer and the one who knows their game" {
  var day = room(6)
  set_hours(edit day, 1, at(10), at(14))
  set_known_by(edit day, 2, [1, 5])
  for (game, hour) in [(1, 10), (0, 11), (0, 13)] {
    book(edit day, game, at(hour), (2, 2), audience: :newcomers)
  }

  book(edit day, 2, at(14), (1, 1), audience: :experienced)
  plan = Plan.of(day)
  expect seating(day) == [[3, 4], [2, 5], [3, 4], [5]]
  expect plan.ledger.totals() == (510, 510)
}

test "a session that fills by reseating has the people it asked for, if it can" {
  var day = room(6, games: 1)
  set_hours(edit day, 1, at(10), at(14))
  set_known_by(edit day, 0, [1, 2, 3])
  book(edit day, 0, at(13), (3, 3))
  id = book(edit day, 0, at(16), (3, 3), audience: :experienced)
  day.put_session(Session { ..day.session(id), asked_for: people([1, 4, 5]) })
  expect seating(day) is [[_, 4, 5], [_, 4, 5]]
}

test "someone who's asked for is taught, though that means new players for two other tables" {
  var day = room(5, games: 2)
  set_known_by(edit day, 0, [2])
  set_known_by(edit day, 1, [0, 2, 4])
  book(edit day, 0, at(12), (1, 1))
  book(edit day, 1, at(13), (2, 2), audience: :experienced)
  id = book(edit day, 0, at(15), (1, 1), audience: :experienced)
  day.put_session(Session { ..day.session(id), asked_for: people([3]) })
  expect seating(day) == [[3], [2, 4], [3]]
}

test "if reseating could fill either of two sessions, the one whose turn is first gets it" {
  var day = day_that_needs_ed_taught()
  var later =
    copy day.session(book(edit day, 0, at(16, minute: 30), (3, 3), audience: :experienced))
  expect seating(day) == [[2, 3, 4], [2, 3, 4], []]
  later.lock(people([2, 3, 4]))
  expect seating(day.with_sessions([later])) == [[2, 3, 4], [], [2, 3, 4]]
}

// Recruiting leaves it little to find, so here it has to seat the whole day.
test "reseating alone keeps the rules, and misses nothing on a small day" {
  set_time_limit(5m)
  for seed in seeds(1000) {
    for plain in [teaching_day(seed), crowded_day(seed, 5, 5), odd_day(seed, 5, 5)] {
      for day in [with_wishes(plain, seed), plain] {
        var draft = Draft(day), schedule = Schedule(day)
        _ = open_more(edit draft, step_limit(day))
        for slot in draft.open_slots() {
          expect schedule.seat(draft.session(slot).id, draft.player_ids(slot))
        }

        expect not could_fill_another(schedule)
      }
    }
  }
}

test "reseating empties no session, and unseats nobody who was asked for or locked in" {
  set_time_limit(5m)
  var reseated = 0, for_a_wish = 0
  for seed in seeds(1000) {
    day = with_a_few_wishes(usual_day(seed), seed)
    (before, plan) = (planner.propose_within(day, 0), Plan.of(day))
    opens_more = plan.schedule.sittings.size > before.players.size
    has_more =
      opens_more or wishes(plan.schedule).any(it => not before.players[it.session].has(it.person))
    if opens_more { reseated += 1 } else if has_more { for_a_wish += 1 }
    if not has_more { expect plan.shortfalls == before.shortfalls }
    for id, players in before.players {
      kept = players.filter(it => not has_more or day.session(id).asked_for.has(it))
      expect plan.schedule.sitting(id) is some(now) and kept.all(it => now.players.has(it))
    }
  }

  expect reseated > 20 and for_a_wish > 0
}

fn gave_up_too_soon(day: Day) -> Bool {
  filled = planner.propose(day).players
  planner.propose_within(day, none).players.any((id, _) => not filled.has(id))
}

// README.md's figure comes from running this on 10,000 days.
test "the limit on steps costs a seating on at most one of 1,000 usual days" {
  set_time_limit(5m)
  expect seeds(1000).count(seed => gave_up_too_soon(usual_day(seed))) <= 1
}
