// Finds one more player for a table. If nobody is free, someone is taken from another table, which
// then recruits in its turn, much as a matching grows along an augmenting path.
import ./draft { Attendee, Draft, Slot }

// What may happen to a table that gives up a player and can't find another.
pub type Donors = may_shrink | stay_as_full

// Each attendee is moved at most once in a search, which bounds its time.
type Search { donors: Donors, was_moved: List<Bool> }

// Returns false, and changes nothing, if nobody was found.
pub fn recruit(edit draft: Draft, slot: Slot, donors: Donors) -> Bool {
  claim draft.keeps_fixed_seats(old draft)

  var search = Search { donors, was_moved: List.filled(draft.people.size, false) }
  search.recruit(edit draft, slot)
}

// The same, for one person in particular.
pub fn bring(edit draft: Draft, person: Attendee, slot: Slot) -> Bool {
  claim draft.keeps_fixed_seats(old draft)

  var search = Search { donors: :may_shrink, was_moved: List.filled(draft.people.size, false) }
  search.bring(edit draft, person, slot)
}

// The same, but it leaves every other table alone.
pub fn seat_someone_free(edit draft: Draft, slot: Slot) -> Bool {
  claim draft.keeps_fixed_seats(old draft)

  for person in candidates(draft, slot, it => draft.might_join(it, slot)) {
    if draft.join(person, slot) { return true }
  }

  false
}

// Returns those who are here for the slot and pass the test, best first. People who know the game
// come before newcomers, who can only be new once. After that it goes by who owes the most time,
// and then by who has had the least to do.
pub fn candidates(draft: Draft, slot: Slot, passes: fn(Attendee) -> Bool) -> List<Attendee> {
  span = draft.span(slot)
  var ranked = List<(Bool, Int, Size, Attendee)>()
  for person, diary in draft.diaries {
    if passes(person) and draft.people[person].is_here_for(span) and not diary.has(slot) {
      ranked.push((draft.is_new(person, slot), draft.credit(person), diary.size, person))
    }
  }

  ranked.sorted().map(rank => rank.3)
}

fn Search.recruit(edit self, edit draft: Draft, slot: Slot) -> Bool {
  claim draft.keeps_fixed_seats(old draft)

  if seat_someone_free(edit draft, slot) { return true }
  for person in candidates(draft, slot, it => not @was_moved[it]) {
    if not @was_moved[person] and @bring(edit draft, person, slot) { return true }
  }

  false
}

fn Search.bring(edit self, edit draft: Draft, person: Attendee, slot: Slot) -> Bool {
  claim draft.keeps_fixed_seats(old draft)

  for route in routes(draft, person, slot) {
    if @try_route(edit draft, person, route) { return true }
  }

  false
}

// A route is the seats that someone takes in order to play in a slot. A newcomer's may go by way of
// an earlier session, where they learn the game.
fn routes(draft: Draft, person: Attendee, slot: Slot) -> List<List<Slot>> {
  if person == draft.designer(slot) { return [[slot]] }
  audience = draft.session(slot).audience

  // Someone who only learns the game today can give up that seat, and be new after all.
  if audience is :newcomers {
    return if draft.bookings[slot].knew_before[person] { [] } else { [[slot]] }
  }

  if not draft.is_new(person, slot) { return [[slot]] }
  var found: List<List<Slot>> = if audience is :anyone { [[slot]] } else { [] }
  for lesson in 0..slot {
    if draft.is_same_game(lesson, slot) and draft.is_open(lesson) { found.push([lesson, slot]) }
  }

  found
}

fn Search.try_route(edit self, edit draft: Draft, person: Attendee, route: List<Slot>) -> Bool {
  claim draft.keeps_fixed_seats(old draft)

  diary = copy draft.diaries[person]
  given_up = diary.filter(held => route.any(wanted => are_exclusive(draft, person, held, wanted)))
  if given_up.any(slot => draft.is_fixed(person, slot)) { return false }

  var trial = draft
  if not trial.set_diary(person, diary.filter(slot => not given_up.has(slot)) + route) {
    return false
  }

  for slot in route {
    if draft.is_full(slot) and not unseat_someone(edit trial, slot) { return false }
  }

  @was_moved[person] = true
  for donor in given_up {
    // Refilling one donor may have sent someone to another for a lesson, and so filled that too.
    if trial.is_full(donor) { continue }
    can_spare = @donors is :may_shrink and not trial.is_short(donor)
    if not can_spare and not @recruit(edit trial, donor) { return false }
  }

  draft = trial
  true
}

// Whether the person has to give up a seat that they hold, to take one that's wanted.
pub fn are_exclusive(draft: Draft, person: Attendee, held: Slot, wanted: Slot) -> Bool {
  spoils_a_first_impression = draft.is_same_game(held, wanted)
    and person != draft.designer(wanted)
    and draft.session(max(held, wanted)).audience is :newcomers
  draft.span(held).overlaps(draft.span_with(person, wanted)) or spoils_a_first_impression
}

// Whoever needs this lesson for a later table can't leave, so they aren't the one to go.
fn unseat_someone(edit draft: Draft, slot: Slot) -> Bool {
  claim draft.keeps_fixed_seats(old draft)

  for player in draft.players(slot) {
    if draft.leave(player, slot) { return true }
  }

  false
}
