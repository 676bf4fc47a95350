// Shares out the seats that are left once every table that can go ahead has its fewest players.
import ./draft { Attendee, Draft, Slot }
import ./recruiting

// Takes each table back toward its fewest players, so that the rest can be shared out afresh. Later
// tables go first, since nobody can leave a lesson that they still need.
pub fn clear_spare_seats(edit draft: Draft) {
  claim draft.keeps_fixed_seats(old draft)

  for slot in draft.open_slots().reversed() {
    for player in draft.players(slot) {
      if draft.player_counts[slot] > draft.session(slot).fewest { _ = draft.leave(player, slot) }
    }
  }
}

pub fn fill_spare_seats(edit draft: Draft) {
  claim draft.keeps_fixed_seats(old draft)

  open = draft.open_slots()

  // First-impression tests fill right up before any other table can use up a newcomer.
  for slot in open.filter(it => draft.session(it).audience is :newcomers) {
    while not draft.is_full(slot) {
      if not recruiting.recruit(edit draft, slot, :stay_as_full) { break }
    }
  }

  // The tables then take turns, so that one doesn't get every spare player.
  var is_growing = true
  while is_growing {
    is_growing = false
    for slot in open {
      if draft.is_full(slot) { continue }
      if recruiting.seat_someone_free(edit draft, slot) { is_growing = true }
    }
  }
}

// Gives the empty seats at first-impression tests to those whom only spare seats keep away, and
// returns whether there were any. A seat can turn spare, or change hands, after the tests have
// chosen.
pub fn save_newcomers(edit draft: Draft) -> Bool {
  claim draft.keeps_fixed_seats(old draft)

  var has_saved = false
  for test in draft.open_slots().filter(it => draft.session(it).audience is :newcomers) {
    for person in recruiting.candidates(
      draft,
      test,
      it => not draft.bookings[test].knew_before[it],
    ) {
      if not draft.is_full(test) and move_to_test(edit draft, person, test) { has_saved = true }
    }
  }

  has_saved
}

fn move_to_test(edit draft: Draft, person: Attendee, test: Slot) -> Bool {
  claim draft.keeps_fixed_seats(old draft)

  diary = copy draft.diaries[person]
  spare = diary.filter(slot => is_spare(draft, person, slot))
  in_the_way = diary.filter(slot => recruiting.are_exclusive(draft, person, slot, test))
  if not in_the_way.all(slot => spare.has(slot)) { return false }

  var emptied = copy draft
  _ = emptied.set_diary(person, [])
  wanted = (diary.filter(slot => not in_the_way.has(slot)) + [test]).sorted()
  fitting = seats_that_fit(emptied, person, wanted, spare) else return false
  draft.set_diary(person, diary.filter(slot => fitting.has(slot) or not spare.has(slot)) + [test])
}

fn is_spare(draft: Draft, person: Attendee, slot: Slot) -> Bool {
  session = draft.session(slot)
  session.audience is not :newcomers
    and draft.player_counts[slot] > session.fewest
    and not draft.is_fixed(person, slot)
}

// Seats the person at each wanted slot in turn, and returns their diary. Someone who has given up a
// lesson may be new at a later table, where they're unwelcome or take time to teach. Only spare
// seats give way to that, and it's none if they aren't enough.
fn seats_that_fit(draft: Draft, person: Attendee, wanted: [Slot], spare: [Slot]) -> List<Slot>? {
  next = wanted.first() else return draft.diaries[person]
  var trial = copy draft
  if trial.join(person, next) { return seats_that_fit(trial, person, wanted[1..], spare) }
  if spare.has(next) and seats_that_fit(draft, person, wanted[1..], spare) is some(diary) {
    return diary
  }

  last = try draft.diaries[person].last()
  if not (spare.has(last) and draft.overlap(last, next) and trial.leave(person, last)) {
    return none
  }

  seats_that_fit(trial, person, wanted, spare)
}

// While cards are out, spare seats are only for those who had none. First-impression tests fill up
// first, and then the tables take turns, as above.
pub fn seat_those_without_cards(edit draft: Draft, without_cards: [Attendee]) {
  claim draft.keeps_fixed_seats(old draft)

  open = draft.open_slots()
  for slots in [open.filter(it => draft.session(it).audience is :newcomers), open] {
    var is_growing = true
    while is_growing {
      is_growing = false
      for slot in slots {
        if not draft.is_full(slot) and slip_in(edit draft, without_cards, slot) {
          is_growing = true
        }
      }
    }
  }
}

// One more player can change another's card only by adding or saving teaching time. That's allowed
// if it brings back the times that were handed out.
fn slip_in(edit draft: Draft, people: [Attendee], slot: Slot) -> Bool {
  claim draft.keeps_fixed_seats(old draft)

  for person in recruiting.candidates(draft, slot, it => people.has(it)) {
    var trial = draft
    if not trial.join(person, slot) { continue }
    moved = trial.diaries[person].filter(it => trial.span(it) != draft.span(it))
    if moved.all(it => draft.bookings[it].card_span == trial.span(it)) {
      draft = trial
      return true
    }
  }

  false
}

// Offers each seat that isn't on a card again, to those whom recruiting would have asked first.
// It's for seats that were chosen without the whole balance, as by the search that keeps to the
// cards. A seat changes hands only if `allows` passes what comes of it.
pub fn offer_new_seats(edit draft: Draft, allows: fn(Draft) -> Bool = anything) {
  claim draft.keeps_fixed_seats(old draft)

  for slot in draft.open_slots() {
    for giver in draft.players(slot) {
      if draft.is_on_card(giver, slot) or offer(edit draft, giver, [slot], allows) { continue }

      // A lesson can change hands only along with the seats that it's for.
      later = draft.diaries[giver].filter(it => it > slot and draft.is_same_game(it, slot))
      if not later.any(it => draft.is_on_card(giver, it)) {
        _ = offer(edit draft, giver, [slot] + later, allows)
      }
    }
  }
}

pub fn anything(_: Draft) -> Bool { true }

// Gives the seats to the first who can take them all, who may be the giver. Returns false, and
// changes nothing, if the giver can't leave them.
fn offer(edit draft: Draft, giver: Attendee, seats: [Slot], allows: fn(Draft) -> Bool) -> Bool {
  claim draft.keeps_fixed_seats(old draft)

  var vacated = copy draft
  for slot in seats.reversed() {
    if not vacated.leave(giver, slot) { return false }
  }

  var trial = copy vacated
  for taker in recruiting.candidates(
    vacated,
    seats[0],
    it => not seats.any(slot => vacated.diaries[it].has(slot)),
  ) {
    if not trial.set_diary(taker, trial.diaries[taker] + seats) { continue }
    if taker == giver or allows(trial) {
      draft = trial
      return true
    }

    trial = copy vacated
  }

  false
}

// Passes seats from designers who are ahead to those who owe time, for as long as that helps. A
// handed-out seat passes only to someone who was handed one there too.
pub fn even_out(edit draft: Draft, allows: fn(Draft) -> Bool = anything) {
  claim draft.keeps_fixed_seats(old draft)

  var is_improving = true
  while is_improving {
    is_improving = false
    for slot in draft.open_slots() {
      if pass_on_a_seat(edit draft, slot, allows) { is_improving = true }
    }
  }
}

fn pass_on_a_seat(edit draft: Draft, slot: Slot, allows: fn(Draft) -> Bool) -> Bool {
  claim draft.keeps_fixed_seats(old draft)

  before = imbalance(draft)
  takers = recruiting.candidates(draft, slot, person => draft.might_join(person, slot))
  for giver in draft.players(slot) {
    for taker in takers {
      if draft.is_on_card(giver, slot) and not draft.is_on_card(taker, slot) { continue }
      if not looks_fairer(draft, slot, giver, taker) { continue }
      var trial = draft

      // An exchange can add or remove teaching time, so it's measured as well as estimated.
      if trial.leave(giver, slot)
          and trial.join(taker, slot)
          and imbalance(trial) < before
          and allows(trial) {
        draft = trial
        return true
      }
    }
  }

  false
}

// Squaring makes one large debt count for more than several small ones.
fn imbalance(draft: Draft) -> i128 {
  draft.attendees().sum(person => squared(draft.credit(person)))
}

// Carried minutes grow with each meeting, so a square needs more room than an Int has.
fn squared(minutes: Int) -> i128 { i128(minutes) * minutes }

fn looks_fairer(draft: Draft, slot: Slot, giver: Attendee, taker: Attendee) -> Bool {
  minutes = draft.span(slot).minutes()
  added_imbalance(draft, giver, -minutes) + added_imbalance(draft, taker, minutes) < 0
}

fn added_imbalance(draft: Draft, person: Attendee, minutes: Int) -> i128 {
  if not draft.has_a_game[person] { return 0 }
  credit = draft.credit(person)
  squared(credit + minutes) - squared(credit)
}
