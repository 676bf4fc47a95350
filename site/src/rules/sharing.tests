// Looks for a newcomer whom a first-impression test could have had, by trying every way to free
// one.
import ./day { Day, PersonId, Session, SessionId }
import ./fixtures { convention, odd_day, usual_day, with_a_past }
import ./plan { Plan }
import ./planner { crowded_day, seeds, teaching_day, with_a_few_wishes }
import ./schedule { Schedule }

fn can_move(schedule: Schedule, person: PersonId, from: [SessionId], to: SessionId) -> Bool {
  var next = Schedule(schedule.day)
  for sitting in schedule.sittings {
    id = sitting.session.id
    staying = sitting.players.filter(it => it != person or not from.has(id))
    if not next.seat(id, if id == to { staying + [person] } else { staying }) { return false }
  }

  true
}

// Whether someone could take an empty seat at a test, by giving up spare ones at other kinds of
// session, with nobody else moving.
fn wastes_a_newcomer(day: Day) -> Bool {
  schedule = Plan.of(day).schedule
  tests = schedule.sittings.filter(
    it => it.session.audience is :newcomers and it.players.size < it.session.most
  )

  day.people.keys().any(person => {
    var choices: List<List<SessionId>> = [[]]
    for it in schedule.sittings {
      is_spare = it.players.size > it.session.fewest and not it.session.asked_for.has(person)
      if it.players.has(person) and is_spare and it.session.audience is not :newcomers {
        choices += choices.map(from => from + [it.session.id])
      }
    }

    tests.any(test => choices.any(from => can_move(schedule, person, from, test.session.id)))
  })
}

// Each session can take many more players than it needs.
fn roomy(day: Day) -> Day {
  day.with_sessions(day.sessions.values().map(it => Session { ..it, fewest: 1, most: it.most + 2 }))
}

fn days(seed: u64) -> List<Day> {
  [usual_day(seed), teaching_day(seed), crowded_day(seed, 8, 10), odd_day(seed, 8, 10)]
    .flat_map(day => [day, roomy(day)])
    .flat_map(day => [day, with_a_past(with_a_few_wishes(day, seed), seed)])
}

fn is_sound(day: Day) -> Bool { planner.is_accepted(day) and not wastes_a_newcomer(day) }

test "on 8,000 days, nobody holds spare seats that keep them from a first-impression test" {
  set_time_limit(5m)
  expect seeds(500).filter(seed => not days(seed).all(is_sound)) == []
}

test "nor do they on a day from any other seed" (seed: u64) {
  set_time_limit(5m)
  expect days(seed).all(is_sound)
}

test "nor at a convention" {
  set_time_limit(5m)
  expect is_sound(convention()) and is_sound(roomy(convention()))
}
