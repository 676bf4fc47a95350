// Carries what people have learned, given and received over to the group's next meeting.
import ./day { Day, Game, PersonId }
import ./ledger { minutes_given, minutes_received, player_minutes }
import ./plan { Plan }
import ./schedule { Schedule, Sitting }

// Returns a day with the same people, games and tables, and no sessions or cards.
pub fn after(schedule: Schedule) -> Day {
  claim identical(result.people, schedule.day.people)
  claim identical(result.tables, schedule.day.tables)
  claim result.sessions.is_empty() and result.handouts is none
  claim every id, _ in result.games { schedule.day.games.has(id) }
  claim every id, game in schedule.day.games {
    result.games.get(id) is some(next) and remembers(next, game, schedule.sittings)
  }

  // Nobody who was at a game's table is new to it next time, whoever runs it then.
  claim every sitting in schedule.sittings {
    result.games.get(sitting.session.game) is some(next)
      and every person: PersonId { not sitting.involves(person) or next.known_by.has(person) }
  }

  // Everyone's minutes go on top of those that they'd carried already.
  spec carried = schedule.day.carried
  claim result.carried.total() == carried.total() + schedule.sittings.sum(player_minutes)
  claim every person: PersonId {
    result.carried.given_by(person)
        == carried.given_by(person) + schedule.sittings.sum(it => minutes_given(it, person))
      and result.carried.received_by(person)
        == carried.received_by(person) + schedule.sittings.sum(it => minutes_received(it, person))
  }

  var day = schedule.day
  day.title = "The next playtest day"
  day.clear_sessions()
  day.take_back()
  day.carry_over(schedule.day.carried.plus(schedule.sittings))
  for _, game in schedule.day.games { day.put_game(with_new_players(game, schedule.sittings)) }
  day
}

// This is the harm that carrying over must never do: a minute that's forgotten, or counted twice.
pub proof fn nobodys_balance_changes(today: Plan, next: Plan, person: PersonId) {
  require identical(next.schedule.day, after(today.schedule))
  claim next.so_far().balance(person) == today.so_far().balance(person)
  claim next.so_far().total() == today.so_far().total()
}

// Those who have played a game before are those who had already, and those who played or ran it
// today. Nothing else about the game changes.
spec fn remembers(next: Game, game: Game, sittings: [Sitting]) -> Bool {
  next == Game { ..game, known_by: next.known_by } and every person: PersonId {
    played = any sitting in sittings {
      sitting.game.id == game.id
        and (sitting.players.has(person) or sitting.game.designer == person)
    }

    next.known_by.has(person) == (game.known_by.has(person) or played)
  }
}

fn with_new_players(game: Game, sittings: [Sitting]) -> Game {
  claim remembers(result, game, sittings)

  var known_by = game.known_by
  for sitting in sittings {
    if sitting.game.id != game.id { continue }
    learners = sitting.players.filter(player => not known_by.has(player))
    known_by += learners
    if not known_by.has(sitting.game.designer) { known_by.push(sitting.game.designer) }
  }

  Game { ..game, known_by }
}
