// The sessions that go ahead, and who plays in them. The rules of seating are claims on Schedule,
// so they hold however the players were chosen.
import ./clock { Span }
import ./day { Day, Game, PersonId, Session, SessionId }

// A session that goes ahead. `newcomers` are those of its players who are new to the game.
pub data Sitting {
  session: Session,
  game: Game,
  players: List<PersonId>,
  newcomers: List<PersonId>,
  span: Span,
}

pub type Schedule { pub readonly day: Day, pub readonly sittings: List<Sitting> = [] }
  // Each sitting is one of the day's sessions, and they're in order of their starts.
  claim every sitting in @sittings {
    @day.sessions.get(sitting.session.id) == sitting.session
      and @day.games.get(sitting.session.game) == sitting.game
  }
  claim every later in 0..@sittings.size {
    every earlier in 0..later { @sittings[earlier].span.start <= @sittings[later].span.start }
  }
  // Sittings that overlap share no table, player or designer.
  claim every later in 0..@sittings.size {
    every earlier in 0..later { are_apart(@sittings[earlier], @sittings[later]) }
  }
  // Nobody sits down before they arrive, or is kept past their leaving time.
  claim every sitting in @sittings {
    is_present(@day, sitting.game.designer, sitting.span)
      and every player in sitting.players { is_present(@day, player, sitting.span) }
  }
  // Someone who's away neither plays nor runs anything.
  claim every sitting in @sittings {
    every id, person in @day.people { not (person.is_away and is_at(sitting, id)) }
  }
  // A player is new just if they've never played the game, earlier today or before.
  claim every sitting in @sittings {
    every person: PersonId {
      sitting.newcomers.has(person)
        == (sitting.players.has(person) and not has_played_before(sitting, person, @sittings))
    }
  }
  // Teaching time is added just when someone is new.
  claim every sitting in @sittings {
    teaching = if sitting.newcomers.is_empty() { 0 } else { sitting.game.teach_minutes }
    sitting.span.start == sitting.session.start
      and sitting.span.end == sitting.session.start + teaching + sitting.session.play_minutes
  }
  claim every sitting in @sittings { has_the_players_it_needs(sitting) }

// The claims use these definitions of their own, so that a slip in the code can't change them too.
spec fn has_played_before(sitting: Sitting, person: PersonId, sittings: [Sitting]) -> Bool {
  sitting.game.known_by.has(person) or any earlier in sittings {
    earlier.game.id == sitting.game.id
      and earlier.span.start < sitting.span.start
      and earlier.players.has(person)
  }
}

spec fn is_at(sitting: Sitting, person: PersonId) -> Bool {
  person == sitting.game.designer or sitting.players.has(person)
}

spec fn are_apart(a: Sitting, b: Sitting) -> Bool {
  a.span.end <= b.span.start
    or b.span.end <= a.span.start
    or (a.session.table != b.session.table
      and every person: PersonId { not (is_at(a, person) and is_at(b, person)) })
}

spec fn has_the_players_it_needs(sitting: Sitting) -> Bool {
  (session, players) = (sitting.session, sitting.players)
  session.fewest <= players.size <= session.most
    and not players.has(sitting.game.designer)
    and every player in players { not session.left_out.has(player) }
    and every player in players { not session.is_locked or session.asked_for.has(player) }
    and every at in 0..players.size { not players[..at].has(players[at]) }
    and match session.audience {
      :newcomers => every player in players { sitting.newcomers.has(player) }
      :experienced => every player in players { not sitting.newcomers.has(player) }
      :anyone => true
    }
}

// Two such sittings can differ only in how they list their newcomers.
pub spec fn is_like(a: Sitting, b: Sitting) -> Bool {
  a.session == b.session and a.game == b.game and a.players == b.players and a.span == b.span
}

pub spec fn has_one_like(schedule: Schedule, sitting: Sitting) -> Bool {
  any other in schedule.sittings { is_like(other, sitting) }
}

// Whether `part` is what there'd be on the way to seating `whole`, just before `next`.
pub spec fn leads_up_to(part: Schedule, next: Sitting, whole: Schedule) -> Bool {
  identical(part.day, whole.day)
    and every done in part.sittings {
      has_one_like(whole, done)
        and done.session != next.session
        and done.span.start <= next.span.start
    }
    and every other in whole.sittings {
      other.span.start >= next.span.start or has_one_like(part, other)
    }
}

// Whether the person is at this table, to play or to run the game.
pub fn Sitting.involves(self, person: PersonId) -> Bool {
  person == @game.designer or @players.has(person)
}

pub fn Sitting.teach_minutes(self) -> Int { @span.minutes() - @session.play_minutes }

fn is_present(day: Day, id: PersonId, span: Span) -> Bool {
  claim result
    == (day.people.get(id) is some(who)
      and not who.is_away
      and who.arrives <= span.start
      and span.end <= who.leaves)

  day.people.get(id) is some(person) and person.is_here_for(span)
}

fn knows(sittings: [Sitting], person: PersonId, game: Game, time: Int) -> Bool {
  game.was_known_by(person) or sittings.any(earlier => {
    earlier.game.id == game.id and earlier.span.start < time and earlier.players.has(person)
  })
}

fn clashes(a: Sitting, b: Sitting) -> Bool {
  claim result == not are_apart(a, b)

  prove is_at(a, a.game.designer) and every player in a.players { is_at(a, player) }
  a.span.overlaps(b.span)
    and (a.session.table == b.session.table
      or b.involves(a.game.designer)
      or a.players.any(player => b.involves(player)))
}

fn suits_its_session(sitting: Sitting) -> Bool {
  claim result == has_the_players_it_needs(sitting)

  (session, players) = (sitting.session, sitting.players)
  for at, player in players {
    if player == sitting.game.designer or players[..at].has(player) { return false }
    if not session.allows(player) { return false }
    if not session.audience.admits(sitting.newcomers.has(player)) { return false }
  }

  session.fewest <= players.size <= session.most
}

pub fn Schedule.new(day: Day) -> Schedule { Schedule { day } }

pub spec fn Schedule.goes_ahead(self, id: SessionId) -> Bool {
  any sitting in @sittings { sitting.session.id == id }
}

pub fn Schedule.sitting(self, id: SessionId) -> read Sitting? {
  claim if result is some(found) { @sittings.has(found) and found.session.id == id }
  claim every sitting in @sittings { sitting.session.id != id or result == sitting }

  @sittings.first_where(sitting => sitting.session.id == id)
}

pub fn Schedule.itinerary(self, person: PersonId) -> List<Sitting> {
  claim result == @sittings.filter(sitting => is_at(sitting, person))

  @sittings.filter(sitting => sitting.involves(person))
}

pub fn Schedule.is_new(self, person: PersonId, game: Game, time: Int) -> Bool {
  // The roster and the Games tab ask this, and mustn't disagree with a session's card.
  claim every sitting in @sittings {
    if sitting.game == game and sitting.players.has(person) {
      time < sitting.span.start
        or result == (time == sitting.span.start and sitting.newcomers.has(person))
    }
  }

  not knows(@sittings, person, game, time)
}

// Adds a sitting, or returns false if that would break a rule. Sessions have to be seated in order
// of their starts, since who's new depends on what came before.
pub fn Schedule.seat(edit self, id: SessionId, players: List<PersonId>) -> Bool {
  require @day.sessions.has(id)
  claim never panics
  claim identical(@day, old @day)
  claim if not result { identical(self, old self) }
  claim if result {
    @sittings.last() is some(added)
      and @sittings == old @sittings + [added]
      and added.session.id == id
      and added.players == players
  }

  // It never refuses a table that keeps the rules, which are the claims on Schedule itself.
  claim every whole: Schedule {
    every next in whole.sittings {
      if next.session.id == id and next.players == players and leads_up_to(old self, next, whole) {
        result and @sittings.last() is some(added) and is_like(added, next)
      }
    }
  }

  session = @day.session(id)
  game = @day.game(session.game)
  newcomers = players.filter(player => @is_new(player, game, session.start))
  span = session.span(if newcomers.is_empty() { 0 } else { game.teach_minutes })
  sitting = Sitting { session, game, players, newcomers, span }
  prove every whole: Schedule {
    every next in whole.sittings {
      if next.session.id == id and next.players == players and leads_up_to(self, next, whole) {
        is_like(sitting, next) and has_the_players_it_needs(sitting) and has_room_for(self, sitting)
      }
    }
  } by {
    works_out_the_same(self, sitting, next, whole)
  }

  if not suits_its_session(sitting) { return false }
  if not is_present(@day, game.designer, span) { return false }
  if not players.all(player => is_present(@day, player, span)) { return false }
  if @sittings.any(other => other.span.start > span.start or clashes(other, sitting)) {
    return false
  }

  @sittings.push(sitting)
  true
}

spec fn has_room_for(schedule: Schedule, sitting: Sitting) -> Bool {
  every other in schedule.sittings {
    other.span.start <= sitting.span.start and are_apart(other, sitting)
  }
}

// `part` has all the sittings that decide who's new at `next`, and so how long it takes.
proof fn works_out_the_same(part: Schedule, sitting: Sitting, next: Sitting, whole: Schedule) {
  require whole.sittings.has(next) and leads_up_to(part, next, whole)
  require sitting.session == next.session and sitting.game == next.game
  require sitting.players == next.players
  require sitting.newcomers
    == next.players.filter(player => part.is_new(player, next.game, next.session.start))
  require sitting.span
    == next.session.span(if sitting.newcomers.is_empty() { 0 } else { next.game.teach_minutes })
  claim is_like(sitting, next)
  claim has_the_players_it_needs(sitting)
  claim has_room_for(part, sitting)

  prove every player in next.players {
    part.is_new(player, next.game, next.session.start)
      == not has_played_before(next, player, whole.sittings)
  }

  prove every person: PersonId { sitting.newcomers.has(person) == next.newcomers.has(person) }
  prove every person in next.newcomers { sitting.newcomers.has(person) }
  prove sitting.span == next.span
}

// This is the harm that the rule about newcomers is there to prevent, stated without its helpers.
pub proof fn nobody_has_two_first_impressions(schedule: Schedule, person: PersonId, later: Size) {
  require later < schedule.sittings.size
  require schedule.sittings[later].newcomers.has(person)
  claim not schedule.sittings[later].game.known_by.has(person)
  claim every earlier in 0..later {
    schedule.sittings[earlier].game.id != schedule.sittings[later].game.id
      or not schedule.sittings[earlier].players.has(person)
  }
}
