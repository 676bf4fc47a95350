// Keeps carried minutes from costing anything that comes before the balance. Asking those who owe
// time first can use up a player whom another table needs, so each stage of a plan is also run as
// if nothing were carried.
import ./balancing
import ./draft { Draft, Seating, Slot }
import ./gathering { Round }
import ./keeping
import ./sharing

// A draft that goes by the whole balance, and one that goes by today's alone. That's none if
// there's no difference.
pub type Drafts { carried: Draft, uncarried: Draft? }

pub fn Drafts.new(take draft: Draft) -> Drafts {
  uncarried = if draft.has_carried_balances() { some(draft.with_nothing_carried()) } else { none }
  Drafts { carried: draft, uncarried }
}

// Takes both drafts through the stage, and returns the seating that goes by the whole balance. If
// that's worse off, it starts over from the other's seats, and only passes those on.
pub fn Drafts.run(edit self, stage: fn(Draft) -> Seating) -> Seating {
  var seating = stage(@carried)
  if @uncarried is some(draft) {
    uncarried = stage(draft)
    if is_worse_off(seating.draft, uncarried.draft) { seating = passed_on(uncarried, @carried) }
    @uncarried = uncarried.draft
  }

  @carried = seating.draft
  seating
}

// Whether any slot has less in the draft than in the other, of anything that comes before the
// balance. Its designer's seat is among the fixed ones, so that includes going ahead at all.
fn is_worse_off(draft: Draft, other: Draft) -> Bool {
  draft.slots().any(slot => {
    is_first_impression = draft.session(slot).audience is :newcomers
    fixed_seats(draft, slot) < fixed_seats(other, slot)
      or (is_first_impression and draft.player_counts[slot] < other.player_counts[slot])
  })
}

fn fixed_seats(draft: Draft, slot: Slot) -> Int {
  draft.attendees().count(it => draft.diaries[it].has(slot) and draft.is_fixed(it, slot))
}

// Returns the uncarried seats, once they've changed hands by the balances that `carried` has.
fn passed_on(uncarried: Seating, carried: Draft) -> Seating {
  if uncarried.before_top_up is some(seats) {
    return passed_on_with_cards(carried.with_seats_of(seats), uncarried.draft)
  }

  var draft = carried.with_seats_of(uncarried.draft)
  balancing.offer_new_seats(edit draft)
  shortfalls = sharing.share_out(edit draft)
  Seating { draft, shortfalls }
}

// A seat could pass to someone who had no card, and keep them from a first-impression test. So each
// change has to leave a way to top up.
fn passed_on_with_cards(take before_top_up: Draft, uncarried: Draft) -> Seating {
  balancing.offer_new_seats_if(edit before_top_up, it => harmless_top_up(it, uncarried) is not none)
  balancing.even_out_if(edit before_top_up, it => harmless_top_up(it, uncarried) is not none)
  var draft = harmless_top_up(before_top_up, uncarried) else panic("each change left a way")
  loop {
    Round { has_opened_any, shortfalls } = gathering.open_the_rest(edit draft)
    if not has_opened_any { return Seating { draft, shortfalls, before_top_up } }
  }
}

// Gives spare seats to those who had no card. It's none if that leaves the draft worse off than
// `uncarried`, whichever balance chooses among them.
fn harmless_top_up(draft: Draft, uncarried: Draft) -> Draft? {
  by_whole_balance = keeping.topped_up(copy draft)
  if not is_worse_off(by_whole_balance, uncarried) { return by_whole_balance }
  by_todays_balance = keeping.topped_up(draft.with_nothing_carried())
  if is_worse_off(by_todays_balance, uncarried) { return none }
  draft.with_seats_of(by_todays_balance)
}
