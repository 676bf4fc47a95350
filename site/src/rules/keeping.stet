// Seats a day whose cards are out. Each aim in turn is met as far as it can be, and is then a rule
// for those that follow.
import ./balancing
import ./day { Day }
import ./draft { Attendee, Draft, Seating, Slot }
import ./gathering { Round }
import ./puzzle { Puzzle }
import ./recruiting
import ./reseating
import ./schedule { Schedule }
import ./sharing
import ./solver { Fact, opposite }

// Seats everyone as their cards say. It goes by way of a Schedule, since the cards in a file could
// say anything.
pub fn as_printed(day: Day) -> Seating {
  var schedule = Schedule(day)
  for booking in Draft(day).bookings {
    _ = schedule.seat(booking.session.id, booking.handed_out.map(it => day.people.keys()[it]))
  }

  var draft = Draft.of(schedule)
  shortfalls = gathering.open_the_rest(edit draft).shortfalls
  Seating { draft, shortfalls }
}

// Seats the day afresh, as near to the cards as it can. `usual` is the day as it would be seated
// with no cards out, which settles what the locks get.
pub fn kept_to_cards(usual: Draft, limit: Int?) -> Seating {
  var draft = with_sessions_chosen(usual, limit)
  loop {
    var before_top_up = with_players_chosen(draft, limit)
    balancing.offer_new_seats(edit before_top_up)
    balancing.even_out(edit before_top_up)
    draft = topped_up(copy before_top_up)

    // Where the search stopped short, recruiting may still fill a session.
    Round { has_opened_any, shortfalls } = gathering.open_the_rest(edit draft)
    if not has_opened_any { return Seating { draft, shortfalls, before_top_up } }
  }
}

// Returns a seating of the sessions that are to go ahead.
fn with_sessions_chosen(usual: Draft, limit: Int?) -> Draft {
  var puzzle = starting_point(usual, limit)
  puzzle.solver.maximize(locks_on_cards(puzzle, usual), limit)
  turns = usual.turns()
  handed_out = turns.filter(slot => usual.was_handed_out(slot))
  others = turns.filter(slot => not handed_out.has(slot))

  // The others stay closed at first, since one could empty a handed-out session by teaching the
  // players for its rival.
  closed = others.filter(slot => not usual.session(slot).is_locked)
  open_each(edit puzzle, handed_out, closed, limit)
  if not closed.is_empty() { open_each(edit puzzle, handed_out, [], limit) }

  // A request that's on a card gives way only to a session that would fill with no cards out.
  open_each(edit puzzle, others.filter(slot => usual.is_open(slot)), [], limit)
  puzzle.solver.maximize(requests_on_cards(puzzle, usual), limit)
  open_each(edit puzzle, others.filter(slot => not usual.is_open(slot)), [], limit)
  answer(puzzle, usual)
}

// Returns the best seating of the draft's open sessions.
fn with_players_chosen(draft: Draft, limit: Int?) -> Draft {
  var puzzle = Puzzle.of(draft)
  keep_locks(edit puzzle, draft)
  for slot, goes_ahead in puzzle.goes_ahead {
    puzzle.solver.always(if draft.is_open(slot) { goes_ahead } else { opposite(goes_ahead) })
  }

  puzzle.solver.maximize(locks_on_cards(puzzle, draft), limit)
  puzzle.solver.maximize(requests_on_cards(puzzle, draft), limit)
  for slot in draft.turns() {
    asked_for = draft.attendees().filter(person => draft.is_fixed(person, slot))
    puzzle.solver.maximize(asked_for.map(person => puzzle.seats[slot][person]), limit)
  }

  kept_seats = seats_where(puzzle, draft, (person, slot) => draft.is_on_card(person, slot))
  puzzle.solver.maximize(kept_seats, limit)
  new_seats = seats_where(puzzle, draft, (person, slot) => not draft.is_on_card(person, slot))
  puzzle.solver.maximize(new_seats.map(opposite), limit)
  answer(puzzle, draft)
}

// Gives spare seats to those who had no card, who are the only ones to take any while cards are
// out. First-impression tests fill up first.
pub fn topped_up(take draft: Draft) -> Draft {
  claim result.keeps_fixed_seats(old draft)

  for slots in [draft.open_tests(), draft.open_slots()] {
    sharing.take_turns(edit draft, slots, slip_in)
  }

  draft
}

// One more player can change another's card only by adding or saving teaching time. That's allowed
// if it brings back the times that were handed out.
fn slip_in(edit draft: Draft, slot: Slot) -> Bool {
  claim draft.keeps_fixed_seats(old draft)

  for person in recruiting.candidates(draft, slot, it => not draft.had_a_card[it]) {
    var trial = draft
    if not trial.join(person, slot) { continue }
    moved = trial.diaries[person].filter(it => trial.span(it) != draft.span(it))
    if moved.all(it => draft.bookings[it].card_span == trial.span(it)) {
      draft = trial
      return true
    }
  }

  false
}

// Returns a puzzle whose answer is near to the cards, or is the usual seating if none is found.
fn starting_point(usual: Draft, limit: Int?) -> Puzzle {
  var puzzle = Puzzle.of(usual.with_seats((person, slot) => {
    usual.is_on_card(person, slot)
      or (person == usual.designer(slot) and usual.was_handed_out(slot))
  }))

  keep_locks(edit puzzle, usual)
  if puzzle.solver.solve([], limit) { return puzzle }
  puzzle = Puzzle.of(usual)
  keep_locks(edit puzzle, usual)
  puzzle
}

// Each locked session keeps as many players as it has in the draft. That's the same people, unless
// it can't have all whom it names.
fn keep_locks(edit puzzle: Puzzle, draft: Draft) {
  for slot in draft.open_slots().filter(it => draft.session(it).is_locked) {
    puzzle.solver.always(puzzle.goes_ahead[slot])
    puzzle.solver.at_least(draft.player_counts[slot] + 1, puzzle.seats[slot])
  }
}

fn locks_on_cards(puzzle: Puzzle, draft: Draft) -> List<Fact> {
  seats_where(puzzle, draft, (person, slot) => {
    draft.is_on_card(person, slot) and draft.session(slot).is_locked and draft.is_open(slot)
  })
}

fn open_each(edit puzzle: Puzzle, slots: [Slot], closed: [Slot], limit: Int?) {
  for slot in slots {
    _ = reseating.secure(edit puzzle, puzzle.goes_ahead[slot], closed, limit)
  }
}

fn requests_on_cards(puzzle: Puzzle, draft: Draft) -> List<Fact> {
  seats_where(puzzle, draft, (person, slot) => {
    draft.is_on_card(person, slot) and draft.is_fixed(person, slot)
  })
}

// It leaves out the designers' seats.
fn seats_where(puzzle: Puzzle, draft: Draft, passes: fn(Attendee, Slot) -> Bool) -> List<Fact> {
  draft.slots().flat_map(slot => {
    draft.attendees()
      .filter(person => person != draft.designer(slot) and passes(person, slot))
      .map(person => puzzle.seats[slot][person])
  })
}

fn answer(puzzle: Puzzle, draft: Draft) -> Draft {
  draft.with_seats((person, slot) => puzzle.solver.holds[puzzle.seats[slot][person]])
}
