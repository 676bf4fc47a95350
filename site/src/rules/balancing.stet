// Moves seats toward the designers who owe time.
import ./draft { Attendee, Draft, Slot }
import ./recruiting

// Offers each seat that isn't on a card again, to those whom recruiting would have asked first.
// It's for seats that were chosen without the whole balance, as by the search that keeps to the
// cards.
pub fn offer_new_seats(edit draft: Draft) {
  claim draft.keeps_fixed_seats(old draft)

  offer_new_seats_if(edit draft, _ => true)
}

// The same, but a seat changes hands only if the caller allows what comes of it.
pub fn offer_new_seats_if(edit draft: Draft, allows: fn(Draft) -> Bool) {
  claim draft.keeps_fixed_seats(old draft)

  for slot in draft.open_slots() {
    for giver in draft.players(slot) {
      (vacated, seats) = given_up(draft, giver, slot) else continue
      var trial = copy vacated
      for taker in takers(vacated, seats) {
        if taker == giver { break }
        if not trial.set_diary(taker, trial.diaries[taker] + copy seats) { continue }
        if allows(trial) {
          draft = trial
          break
        }

        trial = copy vacated
      }
    }
  }
}

// Returns the draft with the giver gone from the slot, and the seats that they had to leave for
// that. It's none if they can't go, or would lose a seat that's on their card.
fn given_up(draft: Draft, giver: Attendee, slot: Slot) -> (Draft, List<Slot>)? {
  claim if result is some((vacated, _)) { vacated.keeps_fixed_seats(draft) }

  if draft.is_on_card(giver, slot) { return none }
  var vacated = copy draft
  if vacated.leave(giver, slot) { return (vacated, [slot]) }

  // A lesson can change hands only along with the seats that it's for.
  seats = draft.diaries[giver].filter(it => it >= slot and draft.is_same_game(it, slot))
  for seat in seats.reversed() {
    if draft.is_on_card(giver, seat) or not vacated.leave(giver, seat) { return none }
  }

  (vacated, seats)
}

fn takers(draft: Draft, seats: [Slot]) -> List<Attendee> {
  recruiting.candidates(draft, seats[0], it => not seats.any(slot => draft.diaries[it].has(slot)))
}

// Passes seats from designers who are ahead to those who owe time, for as long as that helps.
pub fn even_out(edit draft: Draft) {
  claim draft.keeps_fixed_seats(old draft)

  even_out_if(edit draft, _ => true)
}

// The same, but a seat changes hands only if the caller allows what comes of it.
pub fn even_out_if(edit draft: Draft, allows: fn(Draft) -> Bool) {
  claim draft.keeps_fixed_seats(old draft)

  var least = imbalance(draft), is_improving = true
  while is_improving {
    is_improving = false
    for slot in draft.open_slots() {
      for (giver, taker) in promising_exchanges(draft, slot) {
        var trial = draft
        if not (trial.leave(giver, slot) and trial.join(taker, slot)) { continue }

        // An exchange can add or remove teaching time, so it's measured as well as estimated.
        measured = imbalance(trial)
        if measured < least and allows(trial) {
          (draft, least, is_improving) = (trial, measured, true)
          break
        }
      }
    }
  }
}

// Returns each player with each person whose taking their seat looks fairer. A handed-out seat
// passes only to someone who was handed one there too.
fn promising_exchanges(draft: Draft, slot: Slot) -> List<(Attendee, Attendee)> {
  minutes = draft.span(slot).minutes()
  free = recruiting.candidates(draft, slot, person => draft.might_join(person, slot))
  var exchanges = List<(Attendee, Attendee)>()
  if free.is_empty() { return exchanges }
  for giver in draft.players(slot) {
    by_leaving = added_imbalance(draft, giver, -minutes)
    for taker in free {
      if draft.is_on_card(giver, slot) and not draft.is_on_card(taker, slot) { continue }
      if by_leaving + added_imbalance(draft, taker, minutes) < 0 { exchanges.push((giver, taker)) }
    }
  }

  exchanges
}

// Squaring makes one large debt count for more than several small ones.
fn imbalance(draft: Draft) -> i128 {
  draft.attendees().sum(person => squared(draft.credit(person)))
}

// Carried minutes grow with each meeting, so a square needs more room than an Int has.
fn squared(minutes: Int) -> i128 { i128(minutes) * minutes }

fn added_imbalance(draft: Draft, person: Attendee, minutes: Int) -> i128 {
  if not draft.has_a_game[person] { return 0 }
  credit = draft.credit(person)
  squared(credit + minutes) - squared(credit)
}
