// The seats at locked sessions that a change to the day would cost.
import ./day { Day, PersonId, Session, SessionId }
import ./plan { Plan }
import ./schedule { Schedule, Sitting }

pub data Loss { session: Session, players: List<PersonId> }

// A lock can be lost by way of any other session, such as one that taught its players. So this
// plans the changed day, and compares the seats.
pub fn of_change(before: Plan, changed: Day) -> List<Loss> {
  if not before.schedule.sittings.any(sitting => sitting.session.is_locked) { return [] }
  between(before.schedule, Plan.of(changed).schedule)
}

fn between(before: Schedule, after: Schedule) -> List<Loss> {
  // Everyone who loses a locked seat is named with that session.
  claim every sitting in before.sittings {
    every player in sitting.players {
      if sitting.session.is_locked and not plays(after, sitting.session.id, player) {
        any loss in result { loss.session == sitting.session and loss.players.has(player) }
      }
    }
  }

  // Nobody else is, and no other session.
  claim every loss in result {
    loss.session.is_locked and not loss.players.is_empty() and every player in loss.players {
      plays(before, loss.session.id, player) and not plays(after, loss.session.id, player)
    }
  }

  claim every later in 0..result.size {
    every earlier in 0..later { result[earlier].session.start <= result[later].session.start }
  }

  var losses = List<Loss>()
  for sitting in before.sittings {
    players = unseated(sitting, after)
    if sitting.session.is_locked and not players.is_empty() {
      losses.push(Loss { session: sitting.session, players })
    }
  }

  losses
}

fn unseated(sitting: Sitting, after: Schedule) -> List<PersonId> {
  claim every person: PersonId {
    result.has(person)
      == (sitting.players.has(person) and not plays(after, sitting.session.id, person))
  }

  kept = after.sitting(sitting.session.id)?.players else []
  sitting.players.filter(player => not kept.has(player))
}

spec fn plays(schedule: Schedule, id: SessionId, person: PersonId) -> Bool {
  any sitting in schedule.sittings { sitting.session.id == id and sitting.players.has(person) }
}
