// Player-minutes. Each player gives the whole length of a sitting, teaching included, and its
// designer receives that much from each of them.
import json { Json }
import ./day { Person, PersonId }
import ./schedule { Sitting }

type Minutes = Int where it >= 0

// The minutes of people who've been removed stay in the totals, since others still have the other
// side of them.
pub type Ledger {
  given: Map<PersonId, Minutes> = Map(),
  received: Map<PersonId, Minutes> = Map(),
  pub readonly given_by_removed: Minutes = 0,
  pub readonly received_by_removed: Minutes = 0,
}
  claim @given.values().sum() + @given_by_removed == @received.values().sum() + @received_by_removed

pub Ledger is Json

pub fn Ledger.new() -> Ledger { Ledger {} }

pub fn Ledger.of(sittings: [Sitting]) -> Ledger {
  claim every person: PersonId {
    result.given_by(person) == sittings.sum(sitting => minutes_given(sitting, person))
  }

  claim every person: PersonId {
    result.received_by(person) == sittings.sum(sitting => minutes_received(sitting, person))
  }

  claim result.total() == sittings.sum(player_minutes)

  Ledger().plus(sittings)
}

pub fn Ledger.plus(self, sittings: [Sitting]) -> Ledger {
  claim every person: PersonId {
    result.given_by(person) == @given_by(person) + sittings.sum(it => minutes_given(it, person))
  }

  claim every person: PersonId {
    result.received_by(person)
      == @received_by(person) + sittings.sum(it => minutes_received(it, person))
  }

  claim result.total() == @total() + sittings.sum(player_minutes)
  claim every person: PersonId {
    not result.mentions(person) or @mentions(person) or any it in sittings { it.involves(person) }
  }

  var ledger = self
  for sitting in sittings { ledger.record(sitting) }
  ledger
}

pub spec fn minutes_given(sitting: Sitting, person: PersonId) -> Int {
  sitting.players.count(player => player == person) * (sitting.span.end - sitting.span.start)
}

pub spec fn minutes_received(sitting: Sitting, person: PersonId) -> Int {
  if person != sitting.game.designer { return 0 }
  sitting.players.size * (sitting.span.end - sitting.span.start)
}

pub spec fn player_minutes(sitting: Sitting) -> Int {
  sitting.players.size * (sitting.span.end - sitting.span.start)
}

pub spec fn Ledger.total(self) -> Int { @given.values().sum() + @given_by_removed }

fn Ledger.record(edit self, sitting: Sitting) {
  claim every person: PersonId {
    @given_by(person) == (old self).given_by(person) + minutes_given(sitting, person)
  }

  claim every person: PersonId {
    @received_by(person) == (old self).received_by(person) + minutes_received(sitting, person)
  }

  claim @total() == (old self).total() + player_minutes(sitting)
  claim every person: PersonId {
    not @mentions(person) or (old self).mentions(person) or sitting.involves(person)
  }

  minutes = sitting.span.minutes()
  for at, player in sitting.players {
    invariant every person: PersonId {
      seats = sitting.players[..at].count(other => other == person)
      @given_by(person) == (old self).given_by(person) + seats * minutes
    }

    invariant every person: PersonId {
      gained = if person == sitting.game.designer { at * minutes } else { 0 }
      @received_by(person) == (old self).received_by(person) + gained
    }

    invariant @total() == (old self).total() + at * minutes

    @given.get_or_insert(player, 0) += minutes
    @received.get_or_insert(sitting.game.designer, 0) += minutes
  }
}

pub fn Ledger.remove_person(edit self, person: PersonId) {
  claim not @mentions(person) and @total() == (old self).total()
  claim every other: PersonId {
    other == person
      or (@given_by(other) == (old self).given_by(other)
        and @received_by(other) == (old self).received_by(other)
        and @mentions(other) == (old self).mentions(other))
  }

  @given_by_removed += @given.swap_remove(person) else 0
  @received_by_removed += @received.swap_remove(person) else 0
}

pub spec fn Ledger.mentions(self, person: PersonId) -> Bool {
  @given.has(person) or @received.has(person)
}

pub fn Ledger.names_only(self, people: Map<PersonId, Person>) -> Bool {
  @given.all((id, _) => people.has(id)) and @received.all((id, _) => people.has(id))
}

pub fn Ledger.given_by(self, person: PersonId) -> Int { @given.get(person) else 0 }

pub fn Ledger.received_by(self, person: PersonId) -> Int { @received.get(person) else 0 }

// This is positive for someone who has given more than they've received.
pub fn Ledger.balance(self, person: PersonId) -> Int { @given_by(person) - @received_by(person) }

pub fn Ledger.is_empty(self) -> Bool { @totals().0 == 0 }

// Returns all the minutes given, and then all the minutes received.
pub fn Ledger.totals(self) -> (Int, Int) {
  claim result.0 == result.1
  claim result.0 == @total()

  (@given.values().sum() + @given_by_removed, @received.values().sum() + @received_by_removed)
}
