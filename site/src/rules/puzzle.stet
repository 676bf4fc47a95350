// The rules of seating, put in the solver's terms. They have to allow every seating that a Schedule
// does, or a session that could go ahead would be said not to fill.
import ./draft { Attendee, Draft, Slot }
import ./solver { Fact, Solver, opposite }

pub type Puzzle {
  pub solver: Solver,
  // For each slot, that each attendee is at its table, to play or to run the game.
  pub readonly seats: List<List<Fact>>,
  // For each slot, its designer's seat.
  pub readonly goes_ahead: List<Fact>,
  // For each slot, that there's time to teach. If nobody is new after all, it just ends sooner.
  can_teach: List<Fact>,
}

// The draft's seats are the solver's guess.
pub fn Puzzle.of(draft: Draft) -> Puzzle {
  var solver = Solver()
  (slots, everyone) = (draft.slots(), draft.attendees())
  seats = slots.map(slot => draft.diaries.map(diary => solver.add_fact(diary.has(slot))))
  goes_ahead = slots.map(slot => seats[slot][draft.designer(slot)])
  can_teach = slots.map(slot => solver.add_fact(draft.span(slot) == draft.taught_span(slot)))
  var puzzle = Puzzle { solver, seats, goes_ahead, can_teach }
  for slot in slots {
    session = draft.session(slot)
    lessons = slots[..slot].filter(it => draft.is_same_game(it, slot))
    puzzle.add_session(draft, slot)
    for person in everyone { puzzle.add_seat(draft, person, slot, lessons) }
    for earlier in 0..slot { puzzle.add_overlap(draft, earlier, slot) }

    // Of the slots that start together, the last stands for them all.
    if slot + 1 == slots.size or draft.session(slot + 1).start > session.start {
      running = slots[..=slot].filter(it => draft.session(it).span(0).end > session.start)
      puzzle.add_rivals(draft, running, everyone)
    }

    // Whoever plays now isn't new for a later first-impression test.
    later_tests = slots[slot + 1..].filter(
      it => draft.is_same_game(it, slot) and draft.session(it).audience is :newcomers
    )
    players = everyone.filter(it => it != draft.designer(slot))
    puzzle.add_rivals(draft, [slot] + later_tests, players)
  }

  puzzle
}

fn Puzzle.add_session(edit self, draft: Draft, slot: Slot) {
  session = draft.session(slot)
  players = @seats[slot].filter(seat => seat != @goes_ahead[slot])
  @solver.at_least(session.fewest, players + @padding(slot, session.fewest))
  @solver.at_most(session.most, players + @padding(slot, session.most))
  match session.audience {
    :newcomers => @solver.always(@can_teach[slot])
    :experienced => @solver.always(opposite(@can_teach[slot]))
    :anyone => {}
  }
}

// This counts as that many people if the slot doesn't go ahead, so that it needs and takes nobody.
fn Puzzle.padding(self, slot: Slot, count: Int) -> List<Fact> {
  List.filled(count, opposite(@goes_ahead[slot]))
}

// `lessons` are the game's earlier slots.
fn Puzzle.add_seat(edit self, draft: Draft, person: Attendee, slot: Slot, lessons: [Slot]) {
  (session, seat, who) = (draft.session(slot), @seats[slot][person], draft.people[person])
  knew_before = draft.bookings[slot].knew_before[person]
  is_welcome = person == draft.designer(slot)
    or (draft.is_allowed(person, slot) and not (knew_before and session.audience is :newcomers))
  if not is_welcome or not who.is_here_for(session.span(0)) {
    @solver.always(opposite(seat))
    return
  }

  if not who.is_here_for(draft.taught_span(slot)) { @solver.not_all([seat, @can_teach[slot]]) }
  if not knew_before {
    @solver.at_least(1, [opposite(seat), @can_teach[slot]] + lessons.map(it => @seats[it][person]))
  }
}

// Two slots that overlap share no table. Nor do they share people, which `add_rivals` sees to
// unless it depends on the teaching time.
fn Puzzle.add_overlap(edit self, draft: Draft, earlier: Slot, later: Slot) {
  (first, second) = (draft.session(earlier), draft.session(later))
  if first.span(0).end > second.start {
    if first.table == second.table { @solver.not_all([@goes_ahead[earlier], @goes_ahead[later]]) }
  } else if draft.taught_span(earlier).end > second.start {
    runs_on = @can_teach[earlier]
    if first.table == second.table {
      @solver.not_all([runs_on, @goes_ahead[earlier], @goes_ahead[later]])
    }

    for person in draft.attendees() {
      @solver.not_all([runs_on, @seats[earlier][person], @seats[later][person]])
    }
  }
}

// None of the people is at two of these slots. It follows that there have to be enough to go round,
// and saying so saves the solver from trying every way to share out too few.
fn Puzzle.add_rivals(edit self, draft: Draft, rivals: [Slot], people: [Attendee]) {
  if rivals.size < 2 { return }
  var heads = List<Fact>()
  for person in people {
    seats = rivals.map(slot => @seats[slot][person])
    is_at_one = @solver.add_fact(seats.any(seat => @solver.holds[seat]))
    @solver.at_most(1, seats)
    @solver.at_least(1, seats + [opposite(is_at_one)])
    heads.push(is_at_one)
  }

  padding = rivals.flat_map(slot => {
    @padding(slot, draft.session(slot).fewest + people.count(it => it == draft.designer(slot)))
  })

  @solver.at_least(padding.size, heads + padding)
}
