// Moves seats toward the designers who owe time.
import ./draft { Attendee, Draft, Slot }
import ./recruiting

// Offers each seat that isn't on a card again, to those whom recruiting would have asked first.
// It's for seats that were chosen without the whole balance, as by the search that keeps to the
// cards. A seat changes hands only if `allows` passes what comes of it.
pub fn offer_new_seats(edit draft: Draft, allows: fn(Draft) -> Bool = anything) {
  claim draft.keeps_fixed_seats(old draft)

  for slot in draft.open_slots() {
    for giver in draft.players(slot) {
      if draft.is_on_card(giver, slot) or offer(edit draft, giver, [slot], allows) { continue }

      // A lesson can change hands only along with the seats that it's for.
      later = draft.diaries[giver].filter(it => it > slot and draft.is_same_game(it, slot))
      if not later.any(it => draft.is_on_card(giver, it)) {
        _ = offer(edit draft, giver, [slot] + later, allows)
      }
    }
  }
}

pub fn anything(_: Draft) -> Bool { true }

// Gives the seats to the first who can take them all, who may be the giver. Returns false, and
// changes nothing, if the giver can't leave them.
fn offer(edit draft: Draft, giver: Attendee, seats: [Slot], allows: fn(Draft) -> Bool) -> Bool {
  claim draft.keeps_fixed_seats(old draft)

  var vacated = copy draft
  for slot in seats.reversed() {
    if not vacated.leave(giver, slot) { return false }
  }

  var trial = copy vacated
  for taker in recruiting.candidates(
    vacated,
    seats[0],
    it => not seats.any(slot => vacated.diaries[it].has(slot)),
  ) {
    if not trial.set_diary(taker, trial.diaries[taker] + seats) { continue }
    if taker == giver or allows(trial) {
      draft = trial
      return true
    }

    trial = copy vacated
  }

  false
}

// Passes seats from designers who are ahead to those who owe time, for as long as that helps. A
// handed-out seat passes only to someone who was handed one there too.
pub fn even_out(edit draft: Draft, allows: fn(Draft) -> Bool = anything) {
  claim draft.keeps_fixed_seats(old draft)

  var is_improving = true
  while is_improving {
    is_improving = false
    for slot in draft.open_slots() {
      if pass_on_a_seat(edit draft, slot, allows) { is_improving = true }
    }
  }
}

fn pass_on_a_seat(edit draft: Draft, slot: Slot, allows: fn(Draft) -> Bool) -> Bool {
  claim draft.keeps_fixed_seats(old draft)

  before = imbalance(draft)
  takers = recruiting.candidates(draft, slot, person => draft.might_join(person, slot))
  for giver in draft.players(slot) {
    for taker in takers {
      if draft.is_on_card(giver, slot) and not draft.is_on_card(taker, slot) { continue }
      if not looks_fairer(draft, slot, giver, taker) { continue }
      var trial = draft

      // An exchange can add or remove teaching time, so it's measured as well as estimated.
      if trial.leave(giver, slot)
          and trial.join(taker, slot)
          and imbalance(trial) < before
          and allows(trial) {
        draft = trial
        return true
      }
    }
  }

  false
}

// Squaring makes one large debt count for more than several small ones.
fn imbalance(draft: Draft) -> i128 {
  draft.attendees().sum(person => squared(draft.credit(person)))
}

// Carried minutes grow with each meeting, so a square needs more room than an Int has.
fn squared(minutes: Int) -> i128 { i128(minutes) * minutes }

fn looks_fairer(draft: Draft, slot: Slot, giver: Attendee, taker: Attendee) -> Bool {
  minutes = draft.span(slot).minutes()
  added_imbalance(draft, giver, -minutes) + added_imbalance(draft, taker, minutes) < 0
}

fn added_imbalance(draft: Draft, person: Attendee, minutes: Int) -> i128 {
  if not draft.has_a_game[person] { return 0 }
  credit = draft.credit(person)
  squared(credit + minutes) - squared(credit)
}
