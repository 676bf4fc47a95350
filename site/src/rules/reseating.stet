// Opens the sessions that recruiting couldn't, and seats those who were asked for whom it couldn't,
// by a search that may change every seat at once.
import ./day { Day }
import ./draft { Attendee, Draft, Slot }
import ./puzzle { Puzzle }
import ./solver { Fact, opposite }

// Returns how long to look for each session's seating. On a small day the search never gives up.
pub fn step_limit(day: Day) -> Int? {
  if day.people.size <= 6 and day.sessions.size <= 5 { none } else { 40_000 }
}

// Opens each slot, in its turn, if some seating fills it along with all that are open. Those stay
// open, and keep the players who were asked for. Anyone else who was asked for is then seated if
// they can be. Returns whether the draft changed.
pub fn open_more(edit draft: Draft, limit: Int?) -> Bool {
  claim draft.keeps_fixed_seats(old draft)

  turns = draft.turns()
  var waiting = turns.filter(slot => not draft.is_open(slot) and not is_hopeless(draft, slot))
  unfilled = waiting.size
  unmet = turns.flat_map(slot => passed_over(draft, slot).map(person => (slot, person)))
  if unfilled == 0 and unmet.is_empty() { return false }

  var puzzle = Puzzle.of(draft)

  // The seats of designers, and of those who were asked for, are never given up once they're taken.
  var wishes = turns.flat_map(slot => {
    draft.attendees().filter(it => draft.is_fixed(it, slot)).map(it => puzzle.seats[slot][it])
  })

  for seat in wishes {
    if puzzle.solver.holds[seat] { puzzle.solver.always(seat) }
  }

  wishes.retain(seat => not puzzle.solver.holds[seat])

  // A session that opens can teach the players for one whose turn has passed.
  var is_opening = true
  while is_opening {
    is_opening = false
    for slot in copy waiting {
      others = waiting.filter(it => it != slot)
      if not secure(edit puzzle, puzzle.goes_ahead[slot], others, limit) { continue }
      (waiting, is_opening) = (others, true)

      // Those who were asked for are seated, if they can be, before the next session chooses.
      wishes.retain(seat => not secure(edit puzzle, seat, waiting, limit))
    }
  }

  if waiting.size == unfilled {
    wishes = unmet.map(((slot, person)) => puzzle.seats[slot][person])
    wishes.retain(seat => not secure(edit puzzle, seat, waiting, limit))
    if wishes.size == unmet.size { return false }
  }

  draft.reseat((person, slot) => puzzle.solver.holds[puzzle.seats[slot][person]])
  true
}

// Whether the slot takes nobody, or lacks its table or its designer, whoever plays where. That's
// often so during a drag, and on a large day it's much quicker to see than a puzzle is to build.
fn is_hopeless(draft: Draft, slot: Slot) -> Bool {
  (session, designer) = (draft.session(slot), draft.designer(slot))
  if session.is_locked_empty() { return true }
  not draft.people[designer].is_here_for(session.span(0)) or draft.open_slots().any(other => {
    draft.session(other).span(0).overlaps(session.span(0))
      and (draft.session(other).table == session.table or draft.designer(other) == designer)
  })
}

// Returns those who were asked for at an open slot and are here for it, but aren't seated, though
// not every seat has gone to someone who was asked for.
fn passed_over(draft: Draft, slot: Slot) -> List<Attendee> {
  session = draft.session(slot)
  if session.asked_for.is_empty() or not draft.is_open(slot) { return [] }
  if draft.players(slot).count(it => draft.is_fixed(it, slot)) == session.most { return [] }
  draft.attendees().filter(person => {
    draft.is_fixed(person, slot)
      and not draft.diaries[person].has(slot)
      and draft.people[person].is_here_for(session.span(0))
  })
}

// Fills the seat for good, if that can be done while the waiting slots stay closed.
pub fn secure(edit puzzle: Puzzle, seat: Fact, waiting: [Slot], limit: Int?) -> Bool {
  closed = waiting.map(slot => opposite(puzzle.goes_ahead[slot]))
  if not puzzle.solver.solve([seat] + closed, limit) { return false }
  puzzle.solver.always(seat)
  true
}
