import ./checks { is_accepted }
import ./clock { TimeOfDay }
import ./day { Audience, Day, PersonId, Seats, SessionId }
import ./drawn_days { convention, crowded_day, odd_day, roomy, seeds, teaching_day, usual_day }
import ./drawn_days { with_a_few_wishes, with_a_past }
import ./fixtures { at, book, one_table, people, players, room, seating, send_home, set_hours }
import ./fixtures { set_known_by }
import ./plan { Plan }
import ./schedule { Schedule }

test "a morning table leaves the newcomers whom the afternoon's first-impression test needs" {
  var day = room(7)
  send_home(edit day, [1, 2])
  for person in [5, 6] { set_hours(edit day, person, at(10), at(12)) }
  morning = book(edit day, 0, at(10), (2, 4))
  afternoon = book(edit day, 0, at(14), (2, 2), audience: :newcomers)
  plan = Plan.of(day)
  expect players(plan, morning) == people([5, 6])
  expect players(plan, afternoon) == people([3, 4])
}

test "a first-impression test keeps its newcomers, even if an earlier table then can't fill" {
  var day = room(3)
  morning = book(edit day, 0, at(10), (2, 2))
  afternoon = book(edit day, 0, at(14), (1, 1), audience: :newcomers)
  plan = Plan.of(day)
  expect plan.fills(afternoon) and plan.shortfalls.get(morning) == :too_few(1)
}

test "a spare seat doesn't use up a newcomer whom a first-impression test has room for" {
  var day = one_table(4, 1)
  for person in [1, 2] { set_hours(edit day, person, at(10), at(14)) }
  book(edit day, 0, at(10), (1, 2))
  book(edit day, 0, at(12), (1, 2), audience: :newcomers)
  book(edit day, 0, at(15), (1, 1), audience: :experienced)
  plan = Plan.of(day)
  expect seating(day) is [[3], [1, 2], [3]] | [[1], [2, 3], [3]] | [[2], [1, 3], [3]]
  expect plan.ledger.totals() == (285, 285)
}

test "between two guests, an open table takes the one who knows the game" {
  var day = room(5)
  set_known_by(edit day, 0, [4])
  id = book(edit day, 0, at(10), (1, 1))
  expect players(Plan.of(day), id) == people([4])
}

// Di has a spare seat at Bramble while the test of Azure has room. She plays Bramble again at
// 12:00, and is then the only player of Comet. Returns her slots once newcomers have been saved.
fn diary_of_di(audience: Audience, fewest: Seats, comet: TimeOfDay) -> List<Slot> {
  var day = room(6)
  set_known_by(edit day, 0, [2, 5])
  book(edit day, 0, at(10), (1, 2), audience: :newcomers)
  book(edit day, 1, at(10), (1, 2))
  book(edit day, 1, at(12), (fewest, 2), audience: audience)
  book(edit day, 2, comet, (1, 1))
  diaries: List<List<Slot>> = [[0], [1, 2], [3], [1, 2, 3], [0], [1, 2]]
  var draft = Draft(day).with_seats((person, slot) => diaries[person].has(slot))
  _ = save(edit draft)
  draft.diaries[3]
}

test diary_of_di {
  :anyone, 1, at(14)      => [0, 2, 3]  // She's taught at 12:00 instead.
  :anyone, 1, at(13)      => [0, 3]     // That would run into Comet.
  :experienced, 1, at(14) => [0, 3]
  :anyone, 2, at(13)      => [1, 2, 3]  // She's needed at 12:00.
  :experienced, 2, at(14) => [1, 2, 3]
}

// The rest try every way to free a newcomer, by the proved Schedule.
fn can_move(schedule: Schedule, person: PersonId, from: [SessionId], to: SessionId) -> Bool {
  var next = Schedule(schedule.day)
  for sitting in schedule.sittings {
    id = sitting.session.id
    staying = sitting.players.filter(it => it != person or not from.has(id))
    if not next.seat(id, if id == to { staying + [person] } else { staying }) { return false }
  }

  true
}

// Whether someone could take an empty seat at a test, by giving up spare ones at other kinds of
// session, with nobody else moving.
fn wastes_a_newcomer(day: Day) -> Bool {
  schedule = Plan.of(day).schedule
  tests = schedule.sittings.filter(
    it => it.session.audience is :newcomers and it.players.size < it.session.most
  )

  day.people.keys().any(person => {
    var choices: List<List<SessionId>> = [[]]
    for it in schedule.sittings {
      is_spare = it.players.size > it.session.fewest and not it.session.asked_for.has(person)
      if it.players.has(person) and is_spare and it.session.audience is not :newcomers {
        choices += choices.map(from => from + [it.session.id])
      }
    }

    tests.any(test => choices.any(from => can_move(schedule, person, from, test.session.id)))
  })
}

fn days(seed: u64) -> List<Day> {
  [usual_day(seed), teaching_day(seed), crowded_day(seed, 8, 10), odd_day(seed, 8, 10)]
    .flat_map(day => [day, roomy(day)])
    .flat_map(day => [day, with_a_past(with_a_few_wishes(day, seed), seed)])
}

fn is_sound(day: Day) -> Bool { is_accepted(day) and not wastes_a_newcomer(day) }

test "on 8,000 days, nobody holds spare seats that keep them from a first-impression test" {
  set_time_limit(5m)
  expect seeds(500).filter(seed => not days(seed).all(is_sound)) == []
}

test "on a day from any seed, no spare seats keep anyone from a first-impression test" (seed: u64) {
  set_time_limit(5m)
  expect days(seed).all(is_sound)
}

test "at a convention, no spare seats keep anyone from a first-impression test" {
  set_time_limit(5m)
  expect is_sound(convention()) and is_sound(roomy(convention()))
}
