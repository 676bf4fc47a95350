// What each person's card says, and how that differs from the one that they were handed.
import ./day { Day, PersonId }
import ./handouts { Handouts, Line, Part }
import ./schedule { Schedule, Sitting }

// Returns a line for each session that the person plays or runs, in order of their starts.
pub fn card_for(schedule: Schedule, person: PersonId) -> List<Line> {
  schedule.itinerary(person).map(sitting => line_for(schedule.day, sitting, person))
}

fn line_for(day: Day, sitting: Sitting, person: PersonId) -> Line {
  Line {
    session: sitting.session.id,
    span: sitting.span,
    game: sitting.game.id,
    title: sitting.game.title,
    table: sitting.session.table,
    table_name: day.table(sitting.session.table).name,
    part: part_in(sitting, person),
  }
}

fn part_in(sitting: Sitting, person: PersonId) -> Part {
  if person == sitting.game.designer { return :runs }
  if sitting.newcomers.has(person) { :learns } else { :knows }
}

// Returns the day with everyone's card remembered, in place of any that were out before.
pub fn handed_out(schedule: Schedule) -> Day {
  claim result.differs_only_in_handouts(schedule.day)
  claim result.handouts is some(handouts) and every id, person in schedule.day.people {
    handouts.cards.get(id) == if person.is_away { none } else { some(card_for(schedule, id)) }
  }

  var day = schedule.day, cards = Map<PersonId, List<Line>>()
  for id, person in schedule.day.people {
    if not person.is_away { cards[id] = card_for(schedule, id) }
  }

  day.hand_out(cards)
  day
}
