// Proposes who should sit where. Recruiting fills most sessions, and reseating then searches for a
// way to fill each of the rest. All that's proved of them is that no step unseats a designer,
// or anyone who was asked for.
import ./balancing
import ./day { Day, PersonId, SessionId }
import ./draft { Attendee, Draft, Slot }
import ./gathering { Round }
import ./keeping
import ./locks
import ./reseating
import ./schedule { Schedule }
import ./sharing
import ./shortages
import ./shortfall { Shortfalls }

pub data Proposal { players: Map<SessionId, List<PersonId>>, shortfalls: Shortfalls }

pub fn propose(day: Day) -> Proposal { propose_within(day, reseating.step_limit(day)) }

// The tests pass other limits, to see what the usual one costs.
pub fn propose_within(day: Day, step_limit: Int?) -> Proposal {
  (draft, reasons) = seated(day, step_limit)
  players = Map.of(draft.open_slots(), slot => (draft.session(slot).id, draft.player_ids(slot)))
  Proposal { players, shortfalls: shortages.verified(draft, reasons, reseating.step_limit(day)) }
}

// Returns the seats, and where recruiting gave up on each session that's unfilled.
fn seated(day: Day, step_limit: Int?) -> (Draft, Shortfalls) {
  // A search that starts from the cards could find what the last one gave up on, and handing them
  // out mustn't change a seat. So there's none until the day has changed.
  if day.is_as_handed_out() {
    var as_printed = drafted(as_handed_out(day))
    reasons = gathering.open_the_rest(edit as_printed).shortfalls
    return (as_printed, reasons)
  }

  var draft = drafted(locks.settled(day))
  var shortfalls = complete(edit draft, step_limit)

  // Asking those who owe time first can use up a player whom another table needs. If the carried
  // minutes have cost anything that way, they only pass on the seats that there'd be without them.
  plain = as_if_nothing_was_carried(day, step_limit)
  if plain is some(other) and is_worse_off(draft, other) {
    draft = draft.with_seats_of(other)
    balancing.offer_new_seats(edit draft)
    shortfalls = sharing.share_out(edit draft)
  }

  handouts = day.handouts else return (draft, shortfalls)
  without_cards = draft.attendees().filter(it => not handouts.cards.has(draft.people[it].id))
  kept = kept_to_cards(draft, without_cards, step_limit)

  // The cards have the day seated afresh, so the same can happen again.
  if plain is some(other) {
    kept_plain = kept_to_cards(other, without_cards, step_limit)
    if is_worse_off(kept.draft, kept_plain.draft) {
      return passed_on(draft.with_seats_of(kept_plain.needed), kept_plain.draft, without_cards)
    }
  }

  (kept.draft, kept.shortfalls)
}

// It's none if nothing is.
fn as_if_nothing_was_carried(take day: Day, step_limit: Int?) -> Draft? {
  if day.carried.is_empty() { return none }
  day.clear_carried()
  var draft = drafted(locks.settled(day))
  _ = complete(edit draft, step_limit)
  draft
}

// Whether any slot has less in the draft than in the other, of anything that comes before the
// balance. Its designer's seat is among the fixed ones, so that includes going ahead at all.
fn is_worse_off(draft: Draft, other: Draft) -> Bool {
  draft.slots().any(slot => {
    is_first_impression = draft.session(slot).audience is :newcomers
    fixed_seats(draft, slot) < fixed_seats(other, slot)
      or (is_first_impression and draft.player_counts[slot] < other.player_counts[slot])
  })
}

fn fixed_seats(draft: Draft, slot: Slot) -> Int {
  draft.attendees().count(it => draft.diaries[it].has(slot) and draft.is_fixed(it, slot))
}

// It goes by way of a Schedule, since the cards in a file could say anything.
fn as_handed_out(day: Day) -> Schedule {
  var schedule = Schedule(day)
  for booking in Draft(day).bookings {
    _ = schedule.seat(booking.session.id, booking.handed_out.map(it => day.people.keys()[it]))
  }

  schedule
}

fn drafted(schedule: Schedule) -> Draft {
  people = schedule.day.people.keys()
  var draft = Draft(schedule.day)
  ids = draft.bookings.map(booking => booking.session.id)
  draft.reseat((person, slot) => {
    schedule.sitting(ids[slot]) is some(sitting) and sitting.involves(people[person])
  })

  draft
}

// Seats the rest of the day, and returns why any session is unfilled.
fn complete(edit draft: Draft, step_limit: Int?) -> Shortfalls {
  claim draft.keeps_fixed_seats(old draft)

  gathering.open_locked(edit draft)
  _ = gathering.open_the_rest(edit draft)
  var shortfalls = sharing.share_out(edit draft)
  if reseating.open_more(edit draft, step_limit) {
    sharing.clear_spare_seats(edit draft)
    shortfalls = sharing.share_out(edit draft)
  }

  shortfalls
}

// `needed` is the draft as it was before those who had no card took spare seats.
data Kept { needed: Draft, draft: Draft, shortfalls: Shortfalls }

// Seats the day afresh, as near to the cards as it can. Where the search stops short, recruiting
// may still fill a session.
fn kept_to_cards(usual: Draft, without_cards: [Attendee], step_limit: Int?) -> Kept {
  var draft = keeping.with_sessions_chosen(usual, step_limit)
  loop {
    draft = keeping.with_players_chosen(draft, step_limit)
    balancing.offer_new_seats(edit draft)
    balancing.even_out(edit draft)
    needed = copy draft
    keeping.seat_those_without_cards(edit draft, without_cards)
    Round { has_opened_any, shortfalls } = gathering.open_the_rest(edit draft)
    if not has_opened_any { return Kept { needed, draft, shortfalls } }
  }
}

// Starts from the seats that are needed with nothing carried, and passes each on by the whole
// balance, unless the day would then end up worse off than `plain`.
fn passed_on(take needed: Draft, plain: Draft, without_cards: [Attendee]) -> (Draft, Shortfalls) {
  balancing.offer_new_seats_if(edit needed, it => topped_up(it, plain, without_cards) is not none)
  balancing.even_out_if(edit needed, it => topped_up(it, plain, without_cards) is not none)
  var draft = topped_up(needed, plain, without_cards) else panic("plain was topped up this way")
  loop {
    Round { has_opened_any, shortfalls } = gathering.open_the_rest(edit draft)
    if not has_opened_any { return (draft, shortfalls) }
  }
}

// Gives spare seats to those who had no card, by the whole balance or else by today's. It's none if
// both leave the draft worse off than `plain`.
fn topped_up(needed: Draft, plain: Draft, without_cards: [Attendee]) -> Draft? {
  for start in [needed, plain.with_seats_of(needed)] {
    var trial = copy start
    keeping.seat_those_without_cards(edit trial, without_cards)
    if not is_worse_off(trial, plain) { return needed.with_seats_of(trial) }
  }

  none
}
