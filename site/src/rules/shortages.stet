// Says why a session can't fill. Recruiting knows only where it gave up, so a search that may
// change every seat checks what it says.
import ./day { Session }
import ./draft { Booking, Draft, Slot }
import ./puzzle { Puzzle }
import ./shortfall { Shortfalls }
import ./solver { Fact, opposite }

// Returns the reasons, with a count in place of each that the search doesn't bear out. If the steps
// run out, a count may be low.
pub fn verified(draft: Draft, take shortfalls: Shortfalls, limit: Int?) -> Shortfalls {
  check_teaching(edit shortfalls, draft, limit)
  raise_counts(edit shortfalls, draft, limit)
  shortfalls
}

// Teaching time keeps the blame only if enough people could play but for that.
fn check_teaching(edit shortfalls: Shortfalls, draft: Draft, limit: Int?) {
  slots = draft.slots().filter(it => shortfalls.get(draft.session(it).id) == :no_time_to_teach)
  if slots.is_empty() { return }

  // Teaching takes no time at a table where everyone knows the game.
  var puzzle = puzzle_for(slots, draft, booking => {
    Booking { ..booking, knew_before: booking.knew_before.map(_ => true) }
  })

  for slot in slots {
    if not puzzle.solver.solve(opening_only(slot, slots, puzzle), limit) {
      shortfalls[draft.session(slot).id] = :too_few(0)
    }
  }
}

// Each count goes up for as long as some seating gives its session one more player.
fn raise_counts(edit shortfalls: Shortfalls, draft: Draft, limit: Int?) {
  slots = draft.slots().filter(slot => {
    known_count(draft, slot, shortfalls) is some(known) and known + 1 < draft.session(slot).fewest
  })

  if slots.is_empty() { return }
  var puzzle = puzzle_for(slots, draft, booking => {
    Booking { ..booking, session: Session { ..booking.session, fewest: 1 } }
  })

  for slot in slots {
    known = known_count(draft, slot, shortfalls) else continue
    for count in known + 1..draft.session(slot).fewest {
      // The rule asks for that many and the designer, unless it's excused.
      is_excused = puzzle.solver.add_fact(true)
      puzzle.solver.at_least(count + 1, puzzle.seats[slot] + List.filled(count + 1, is_excused))
      wanted = opening_only(slot, slots, puzzle) + [opposite(is_excused)]
      if not puzzle.solver.solve(wanted, limit) { break }
      shortfalls[draft.session(slot).id] = :too_few(count)
    }
  }
}

// Returns how many players the slot is known to get, or none if its reason stands without a count.
// A designer whose seat at another table isn't fixed may not be needed there after all.
fn known_count(draft: Draft, slot: Slot, shortfalls: Shortfalls) -> Int? {
  match try shortfalls.get(draft.session(slot).id) {
    :too_few(found) => found
    :designer_busy(at) => {
      other = try draft.slots().first_where(it => draft.session(it).id == at)
      if draft.is_fixed(draft.designer(slot), other) { none } else { 0 }
    }
    else => none
  }
}

// The open slots stay open, with those who were asked for or locked in. Of the rest, only these may
// open, on easier terms.
fn puzzle_for(slots: [Slot], draft: Draft, ease: fn(Booking) -> Booking) -> Puzzle {
  var puzzle = Puzzle.of(draft.with_bookings(slots, ease))
  for slot in draft.slots().filter(it => not slots.has(it)) {
    if not draft.is_open(slot) { puzzle.solver.always(opposite(puzzle.goes_ahead[slot])) }
    for person, seat in puzzle.seats[slot] {
      if draft.diaries[person].has(slot) and draft.is_fixed(person, slot) {
        puzzle.solver.always(seat)
      }
    }
  }

  puzzle
}

fn opening_only(slot: Slot, among: [Slot], puzzle: Puzzle) -> List<Fact> {
  among.map(it => if it == slot { puzzle.goes_ahead[it] } else { opposite(puzzle.goes_ahead[it]) })
}
