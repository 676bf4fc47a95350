// Proposes who should sit where. Recruiting fills most sessions, and reseating then searches for a
// way to fill each of the rest. All that's proved of them is that no step unseats a designer,
// or anyone who was asked for.
import ./balancing
import ./day { Day, PersonId, SessionId }
import ./draft { Draft, Seating, Slot }
import ./gathering { Round }
import ./keeping
import ./locks
import ./reseating
import ./sharing
import ./shortages
import ./shortfall { Shortfalls }

pub data Proposal { players: Map<SessionId, List<PersonId>>, shortfalls: Shortfalls }

pub fn propose(day: Day) -> Proposal { propose_within(day, reseating.step_limit(day)) }

// The tests pass other limits, to see what the usual one costs.
pub fn propose_within(day: Day, step_limit: Int?) -> Proposal {
  Seating { draft, shortfalls, .. } = seated(day, step_limit)
  players = Map.of(draft.open_slots(), slot => (draft.session(slot).id, draft.player_ids(slot)))
  Proposal { players, shortfalls: shortages.verified(draft, shortfalls, reseating.step_limit(day)) }
}

// Returns the seats, and where recruiting gave up on each session that's unfilled.
fn seated(day: Day, step_limit: Int?) -> Seating {
  // A search that starts from the cards could find what the last one gave up on, and handing them
  // out mustn't change a seat. So there's none until the day has changed.
  if day.is_as_handed_out() { return keeping.as_printed(day) }

  var draft = Draft.of(locks.settled(day))
  var shortfalls = complete(edit draft, step_limit)

  // Asking those who owe time first can use up a player whom another table needs. If the carried
  // minutes have cost anything that way, they only pass on the seats that there'd be without them.
  plain = as_if_nothing_was_carried(day, step_limit)
  if plain is some(other) and is_worse_off(draft, other) {
    draft = draft.with_seats_of(other)
    balancing.offer_new_seats(edit draft)
    shortfalls = sharing.share_out(edit draft)
  }

  if day.handouts is none { return Seating { draft, shortfalls } }
  kept = keeping.kept_to_cards(draft, step_limit)

  // The cards have the day seated afresh, so the same can happen again.
  if plain is some(other) {
    kept_plain = keeping.kept_to_cards(other, step_limit)
    if is_worse_off(kept.draft, kept_plain.draft) {
      needed = kept_plain.before_top_up else panic("it kept to the cards")
      return passed_on(draft.with_seats_of(needed), kept_plain.draft)
    }
  }

  kept
}

// It's none if nothing is.
fn as_if_nothing_was_carried(take day: Day, step_limit: Int?) -> Draft? {
  if day.carried.is_empty() { return none }
  day.clear_carried()
  var draft = Draft.of(locks.settled(day))
  _ = complete(edit draft, step_limit)
  draft
}

// Whether any slot has less in the draft than in the other, of anything that comes before the
// balance. Its designer's seat is among the fixed ones, so that includes going ahead at all.
fn is_worse_off(draft: Draft, other: Draft) -> Bool {
  draft.slots().any(slot => {
    is_first_impression = draft.session(slot).audience is :newcomers
    fixed_seats(draft, slot) < fixed_seats(other, slot)
      or (is_first_impression and draft.player_counts[slot] < other.player_counts[slot])
  })
}

fn fixed_seats(draft: Draft, slot: Slot) -> Int {
  draft.attendees().count(it => draft.diaries[it].has(slot) and draft.is_fixed(it, slot))
}

// Seats the rest of the day, and returns why any session is unfilled.
fn complete(edit draft: Draft, step_limit: Int?) -> Shortfalls {
  claim draft.keeps_fixed_seats(old draft)

  gathering.open_locked(edit draft)
  _ = gathering.open_the_rest(edit draft)
  var shortfalls = sharing.share_out(edit draft)
  if reseating.open_more(edit draft, step_limit) {
    sharing.clear_spare_seats(edit draft)
    shortfalls = sharing.share_out(edit draft)
  }

  shortfalls
}

// Starts from the seats that are needed with nothing carried, and passes each on by the whole
// balance, unless the day would then end up worse off than `plain`.
fn passed_on(take needed: Draft, plain: Draft) -> Seating {
  balancing.offer_new_seats_if(edit needed, it => topped_up(it, plain) is not none)
  balancing.even_out_if(edit needed, it => topped_up(it, plain) is not none)
  var draft = topped_up(needed, plain) else panic("plain was topped up this way")
  loop {
    Round { has_opened_any, shortfalls } = gathering.open_the_rest(edit draft)
    if not has_opened_any { return Seating { draft, shortfalls } }
  }
}

// Gives spare seats to those who had no card, by the whole balance or else by today's. It's none if
// both leave the draft worse off than `plain`.
fn topped_up(needed: Draft, plain: Draft) -> Draft? {
  for start in [needed, plain.with_seats_of(needed)] {
    trial = keeping.topped_up(copy start)
    if not is_worse_off(trial, plain) { return needed.with_seats_of(trial) }
  }

  none
}
