// What each person's card says, and how that differs from the one that they were handed.
import ./day { Day, Person, PersonId }
import ./handouts { Handouts, Line, Part }
import ./schedule { Schedule, Sitting }

// What someone has to be told. Each list is in order of its lines' starts.
pub data Change { person: Person, no_longer: List<Line>, now: List<Line> }

// Returns a line for each session that the person plays or runs, in order of their starts.
pub fn card_for(schedule: Schedule, person: PersonId) -> List<Line> {
  claim every line in result {
    any sitting in schedule.sittings { is_true_of(line, sitting, person) }
  }

  claim every sitting in schedule.sittings {
    if sitting.game.designer == person or sitting.players.has(person) {
      any line in result { is_true_of(line, sitting, person) }
    }
  }

  schedule.itinerary(person).map(sitting => line_for(schedule.day, sitting, person))
}

fn line_for(day: Day, sitting: Sitting, person: PersonId) -> Line {
  Line {
    session: sitting.session.id,
    span: sitting.span,
    game: sitting.game.id,
    title: sitting.game.title,
    table: sitting.session.table,
    table_name: day.table(sitting.session.table).name,
    part: part_in(sitting, person),
  }
}

fn part_in(sitting: Sitting, person: PersonId) -> Part {
  if person == sitting.game.designer { return :runs }
  if sitting.newcomers.has(person) { :learns } else { :knows }
}

// Returns the day with everyone's card remembered, in place of any that were out before.
pub fn handed_out(schedule: Schedule) -> Day {
  claim result.differs_only_in_handouts(schedule.day)
  claim result.handouts is some(handouts) and every id, person in schedule.day.people {
    handouts.cards.get(id) == if person.is_away { none } else { some(card_for(schedule, id)) }
  }

  var day = schedule.day, cards = Map<PersonId, List<Line>>()
  for id, person in schedule.day.people {
    invariant every other, who in schedule.day.people {
      has_a_card = not _rest.has(other) and not who.is_away
      cards.get(other) == if has_a_card { some(card_for(schedule, other)) } else { none }
    }

    if not person.is_away { cards[id] = card_for(schedule, id) }
  }

  day.hand_out(Handouts { cards, fingerprint: day.fingerprint() })
  day
}

// Returns a change for each person whose card has changed, in the order of the day's people.
pub fn changes(schedule: Schedule) -> List<Change> {
  spec day = schedule.day
  claim result.map(it => it.person) == day.people.values().filter(it => {
    day.handouts is not none and not it.is_away and has_changed(schedule, it.id)
  })

  // Someone who crosses out and adds the lines that they're told has a card that's right.
  claim every change in result {
    (held, wanted) = (day.card_held_by(change.person.id), card_for(schedule, change.person.id))
    are_just_the_missing(change.no_longer, held, wanted)
      and are_just_the_missing(change.now, wanted, held)
  }

  // This is the harm that the list is there to prevent: someone who isn't told, and misses a table.
  claim day.handouts is none or every id, _ in day.people {
    any change in result { change.person.id == id } or knows_where_to_be(schedule, id)
  }

  if schedule.day.handouts is none { return [] }
  var found = List<Change>()
  people = schedule.day.people.values()
  for at, person in people {
    invariant found.map(it => it.person)
      == people[..at].filter(it => not it.is_away and has_changed(schedule, it.id))

    change = change_for(schedule, person)
    if not person.is_away and not change.is_empty() { found.push(change) }
  }

  found
}

fn Change.is_empty(self) -> Bool { @no_longer.is_empty() and @now.is_empty() }

fn change_for(schedule: Schedule, person: Person) -> Change {
  claim result.is_empty() == not has_changed(schedule, person.id)
  claim not result.is_empty() or knows_where_to_be(schedule, person.id)

  (held, wanted) = (schedule.day.card_held_by(person.id), card_for(schedule, person.id))
  Change { person, no_longer: missing(held, wanted), now: missing(wanted, held) }
}

// Returns the lines that the card lacks. Names don't count, and nor does which session a line is
// for, since a card doesn't show that.
fn missing(lines: [Line], card: [Line]) -> List<Line> {
  claim are_just_the_missing(result, lines, card)

  lines
    .filter(line => {
      not card.any(it => {
        (it.span, it.game, it.table, it.part) == (line.span, line.game, line.table, line.part)
      })
    })
    .sorted_by(line => line.span.start)
}

// The claims use these definitions of their own, so that a slip in the code can't change them too.
spec fn is_true_of(line: Line, sitting: Sitting, person: PersonId) -> Bool {
  (line.session, line.game, line.table)
      == (sitting.session.id, sitting.game.id, sitting.session.table)
    and line.span == sitting.span
    and match line.part {
      :runs => sitting.game.designer == person
      :learns => sitting.players.has(person) and sitting.newcomers.has(person)
      :knows => sitting.players.has(person) and not sitting.newcomers.has(person)
    }
}

spec fn has_changed(schedule: Schedule, person: PersonId) -> Bool {
  (held, wanted) = (schedule.day.card_held_by(person), card_for(schedule, person))
  any line in held { not says(wanted, line) } or any line in wanted { not says(held, line) }
}

spec fn says(card: [Line], line: Line) -> Bool {
  any it in card {
    it.span.start == line.span.start
      and it.span.end == line.span.end
      and it.game == line.game
      and it.table == line.table
      and it.part == line.part
  }
}

spec fn are_just_the_missing(found: [Line], lines: [Line], card: [Line]) -> Bool {
  every line in found { lines.has(line) and not says(card, line) }
    and every line in lines { says(card, line) or found.has(line) }
    and every at in 1..found.size { found[at - 1].span.start <= found[at].span.start }
}

spec fn knows_where_to_be(schedule: Schedule, person: PersonId) -> Bool {
  every sitting in schedule.sittings {
    not sitting.involves(person) or any line in schedule.day.card_held_by(person) {
      line.span == sitting.span and line.table == sitting.session.table
    }
  }
}
