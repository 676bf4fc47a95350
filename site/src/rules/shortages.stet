// Says why a session can't fill. Recruiting knows only where it gave up, so a search that may
// change every seat checks what it says.
import ./day { Session }
import ./draft { Booking, Draft, Slot }
import ./puzzle { Puzzle }
import ./shortfall { Shortfalls }
import ./solver { Fact, opposite }

// Returns the reasons, with a count in place of each that the search doesn't bear out. If the steps
// run out, a count may be low.
pub fn verified(draft: Draft, take shortfalls: Shortfalls, limit: Int?) -> Shortfalls {
  misblamed = short_even_without_teaching(draft, shortfalls, limit)
  var counts = Map<Slot, Int>()
  for slot in draft.slots() {
    known = if misblamed.has(slot) { some(0) } else { known_count(draft, slot, shortfalls) }
    if known is some(count) { counts[slot] = count }
  }

  raise_counts(edit counts, draft, limit)
  for slot, count in counts {
    id = draft.session(slot).id
    is_designer_needed = count == 0 and shortfalls[id] is :designer_busy(_)
    if not is_designer_needed { shortfalls[id] = :too_few(count) }
  }

  shortfalls
}

// Returns the slots that blame teaching time, though too few could play even if it took none.
fn short_even_without_teaching(draft: Draft, shortfalls: Shortfalls, limit: Int?) -> List<Slot> {
  slots = draft.slots().filter(it => shortfalls.get(draft.session(it).id) == :no_time_to_teach)
  if slots.is_empty() { return [] }

  // Teaching takes no time at a table where everyone knows the game.
  var puzzle = puzzle_for(slots, draft, booking => {
    Booking { ..booking, knew_before: booking.knew_before.map(_ => true) }
  })

  slots.filter(slot => not puzzle.solver.solve(opening_only(slot, slots, puzzle), limit))
}

// Each count goes up for as long as some seating gives its session one more player.
fn raise_counts(edit counts: Map<Slot, Int>, draft: Draft, limit: Int?) {
  slots = counts.keys().filter(slot => counts[slot] + 1 < draft.session(slot).fewest)
  if slots.is_empty() { return }
  var puzzle = puzzle_for(slots, draft, booking => {
    Booking { ..booking, session: Session { ..booking.session, fewest: 1 } }
  })

  for slot in slots {
    for count in counts[slot] + 1..draft.session(slot).fewest {
      // The designer has one of the seats.
      has_that_many = puzzle.solver.aim_for(count + 1, copy puzzle.seats[slot], 0)
      wanted = opening_only(slot, slots, puzzle) + [has_that_many]
      if not puzzle.solver.solve(wanted, limit) { break }
      counts[slot] = count
    }
  }
}

// Returns how many players the slot is known to get, or none if its reason stands without a count.
// A designer whose seat at another table isn't fixed may not be needed there after all.
fn known_count(draft: Draft, slot: Slot, shortfalls: Shortfalls) -> Int? {
  match try shortfalls.get(draft.session(slot).id) {
    :too_few(found) => found
    :designer_busy(at) => {
      other = try draft.slots().first_where(it => draft.session(it).id == at)
      if draft.is_fixed(draft.designer(slot), other) { none } else { 0 }
    }
    else => none
  }
}

// The open slots stay open, with those who were asked for or locked in. Of the rest, only these may
// open, on easier terms.
fn puzzle_for(slots: [Slot], draft: Draft, ease: fn(Booking) -> Booking) -> Puzzle {
  var puzzle = Puzzle.of(draft.with_bookings(slots, ease))
  for slot in draft.slots().filter(it => not slots.has(it)) {
    if not draft.is_open(slot) { puzzle.solver.always(opposite(puzzle.goes_ahead[slot])) }
    for person, seat in puzzle.seats[slot] {
      if draft.diaries[person].has(slot) and draft.is_fixed(person, slot) {
        puzzle.solver.always(seat)
      }
    }
  }

  puzzle
}

fn opening_only(slot: Slot, among: [Slot], puzzle: Puzzle) -> List<Fact> {
  among.map(it => if it == slot { puzzle.goes_ahead[it] } else { opposite(puzzle.goes_ahead[it]) })
}
