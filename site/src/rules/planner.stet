// Proposes who should sit where. Recruiting fills most sessions, and reseating then searches for a
// way to fill each of the rest. All that's proved of them is that no step unseats a designer,
// or anyone who was asked for.
import ./balancing
import ./day { Day, PersonId, Session, SessionId }
import ./draft { Attendee, Draft, Slot }
import ./keeping
import ./locks
import ./newcomers
import ./recruiting
import ./reseating
import ./schedule { Schedule }
import ./sharing
import ./shortages
import ./shortfall { Shortfall, Shortfalls }

pub data Proposal { players: Map<SessionId, List<PersonId>>, shortfalls: Shortfalls }

pub fn propose(day: Day) -> Proposal { propose_within(day, reseating.step_limit(day)) }

// The tests pass other limits, to see what the usual one costs.
pub fn propose_within(day: Day, step_limit: Int?) -> Proposal {
  (draft, reasons) = seated(day, step_limit)
  players = Map.of(draft.open_slots(), slot => (draft.session(slot).id, draft.player_ids(slot)))
  Proposal { players, shortfalls: shortages.verified(draft, reasons, reseating.step_limit(day)) }
}

// Returns the seats, and where recruiting gave up on each session that's unfilled.
fn seated(day: Day, step_limit: Int?) -> (Draft, Shortfalls) {
  // A search that starts from the cards could find what the last one gave up on, and handing them
  // out mustn't change a seat. So there's none until the day has changed.
  if day.is_as_handed_out() {
    var as_printed = drafted(as_handed_out(day))
    reasons = open_sessions(edit as_printed, turns(as_printed))
    return (as_printed, reasons)
  }

  var draft = drafted(locks.settled(day))
  var shortfalls = complete(edit draft, step_limit)

  // Asking those who owe time first can use up a player whom another table needs. If the carried
  // minutes have cost anything that way, they only pass on the seats that there'd be without them.
  plain = as_if_nothing_was_carried(day, step_limit)
  if plain is some(other) and is_worse_off(draft, other) {
    draft = draft.with_seats_of(other)
    balancing.offer_new_seats(edit draft)
    shortfalls = share_out(edit draft)
  }

  handouts = day.handouts else return (draft, shortfalls)
  without_cards = draft.attendees().filter(it => not handouts.cards.has(draft.people[it].id))
  kept = kept_to_cards(draft, without_cards, step_limit)

  // The cards have the day seated afresh, so the same can happen again.
  if plain is some(other) {
    kept_plain = kept_to_cards(other, without_cards, step_limit)
    if is_worse_off(kept.draft, kept_plain.draft) {
      return passed_on(draft.with_seats_of(kept_plain.needed), kept_plain.draft, without_cards)
    }
  }

  (kept.draft, kept.shortfalls)
}

// It's none if nothing is.
fn as_if_nothing_was_carried(take day: Day, step_limit: Int?) -> Draft? {
  if day.carried.is_empty() { return none }
  day.clear_carried()
  var draft = drafted(locks.settled(day))
  _ = complete(edit draft, step_limit)
  draft
}

// Whether any slot has less in the draft than in the other, of anything that comes before the
// balance. Its designer's seat is among the fixed ones, so that includes going ahead at all.
fn is_worse_off(draft: Draft, other: Draft) -> Bool {
  draft.slots().any(slot => {
    is_first_impression = draft.session(slot).audience is :newcomers
    fixed_seats(draft, slot) < fixed_seats(other, slot)
      or (is_first_impression and draft.player_counts[slot] < other.player_counts[slot])
  })
}

fn fixed_seats(draft: Draft, slot: Slot) -> Int {
  draft.attendees().count(it => draft.diaries[it].has(slot) and draft.is_fixed(it, slot))
}

// It goes by way of a Schedule, since the cards in a file could say anything.
fn as_handed_out(day: Day) -> Schedule {
  var schedule = Schedule(day)
  for booking in Draft(day).bookings {
    _ = schedule.seat(booking.session.id, booking.handed_out.map(it => day.people.keys()[it]))
  }

  schedule
}

fn drafted(schedule: Schedule) -> Draft {
  people = schedule.day.people.keys()
  var draft = Draft(schedule.day)
  ids = draft.bookings.map(booking => booking.session.id)
  draft.reseat((person, slot) => {
    schedule.sitting(ids[slot]) is some(sitting) and sitting.involves(people[person])
  })

  draft
}

// Seats the rest of the day, and returns why any session is unfilled.
fn complete(edit draft: Draft, step_limit: Int?) -> Shortfalls {
  claim draft.keeps_fixed_seats(old draft)

  locked = draft.slots().filter(slot => draft.session(slot).is_locked)
  _ = open_sessions(edit draft, locked)
  for slot in locked { open_lessons_for(edit draft, slot) }
  _ = open_sessions(edit draft, turns(draft))
  var shortfalls = share_out(edit draft)
  if reseating.open_more(edit draft, turns(draft), step_limit) {
    sharing.clear_spare_seats(edit draft)
    shortfalls = share_out(edit draft)
  }

  shortfalls
}

// `needed` is the draft as it was before those who had no card took spare seats.
data Kept { needed: Draft, draft: Draft, shortfalls: Shortfalls }

// Seats the day afresh, as near to the cards as it can. Where the search stops short, recruiting
// may still fill a session.
fn kept_to_cards(usual: Draft, without_cards: [Attendee], step_limit: Int?) -> Kept {
  var draft = keeping.with_sessions_chosen(usual, turns(usual), step_limit)
  loop {
    draft = keeping.with_players_chosen(draft, turns(draft), step_limit)
    balancing.offer_new_seats(edit draft)
    balancing.even_out(edit draft)
    needed = copy draft
    keeping.seat_those_without_cards(edit draft, without_cards)
    unfilled = draft.slots().count(slot => not draft.is_open(slot))
    shortfalls = open_sessions(edit draft, turns(draft))
    if shortfalls.size == unfilled { return Kept { needed, draft, shortfalls } }
  }
}

// Starts from the seats that are needed with nothing carried, and passes each on by the whole
// balance, unless the day would then end up worse off than `plain`.
fn passed_on(take needed: Draft, plain: Draft, without_cards: [Attendee]) -> (Draft, Shortfalls) {
  balancing.offer_new_seats_if(edit needed, it => topped_up(it, plain, without_cards) is not none)
  balancing.even_out_if(edit needed, it => topped_up(it, plain, without_cards) is not none)
  var draft = topped_up(needed, plain, without_cards) else panic("plain was topped up this way")
  loop {
    unfilled = draft.slots().count(slot => not draft.is_open(slot))
    shortfalls = open_sessions(edit draft, turns(draft))
    if shortfalls.size == unfilled { return (draft, shortfalls) }
  }
}

// Gives spare seats to those who had no card, by the whole balance or else by today's. It's none if
// both leave the draft worse off than `plain`.
fn topped_up(needed: Draft, plain: Draft, without_cards: [Attendee]) -> Draft? {
  for start in [needed, plain.with_seats_of(needed)] {
    var trial = copy start
    keeping.seat_those_without_cards(edit trial, without_cards)
    if not is_worse_off(trial, plain) { return needed.with_seats_of(trial) }
  }

  none
}

// Fills the spare seats, and returns why any session is still unfilled. Spare seats teach more
// people the games, which may let another session go ahead after all.
fn share_out(edit draft: Draft) -> Shortfalls {
  claim draft.keeps_fixed_seats(old draft)

  loop {
    sharing.fill_spare_seats(edit draft)
    balancing.even_out(edit draft)
    sharing.fill_spare_seats(edit draft)
    unfilled = draft.slots().count(slot => not draft.is_open(slot))
    shortfalls = open_sessions(edit draft, turns(draft))
    if shortfalls.size == unfilled and not newcomers.save(edit draft) { return shortfalls }
  }
}

// Gives each slot that isn't open yet its fewest players, and returns why any went without.
// One that has opened is never closed for another's sake.
fn open_sessions(edit draft: Draft, slots: [Slot]) -> Shortfalls {
  claim draft.keeps_fixed_seats(old draft)

  var shortfalls = Shortfalls()
  for slot in slots {
    if draft.is_open(slot) { continue }
    draft = opened(draft, slot) catch shortfall {
      opened_by_skipping_a_lesson(draft, slot) else {
        shortfalls[draft.session(slot).id] = shortfall
        continue
      }
    }
  }

  shortfalls
}

// A locked session may need an earlier one that isn't locked, to teach its players or those of a
// table whose teaching time is in its way. That opens out of turn, if it wins this one a player.
fn open_lessons_for(edit draft: Draft, slot: Slot) {
  claim draft.keeps_fixed_seats(old draft)

  learners = [slot] + draft.open_slots().filter(it => draft.overlap(it, slot))
  var trial = draft
  for lesson in 0..slot {
    invariant draft.keeps_fixed_seats(old draft) and trial.keeps_fixed_seats(draft)

    if trial.is_open(lesson) or not learners.any(it => trial.is_same_game(lesson, it)) { continue }
    trial = opened(trial, lesson) catch _ { continue }
    trial = opened(trial, slot) catch _ { continue }
    if trial.player_counts[slot] > draft.player_counts[slot] { draft = copy trial }
  }
}

fn turns(draft: Draft) -> List<Slot> { draft.slots().sorted_by(it => turn(draft.session(it))) }

// Locked sessions choose first, since they may have been played already. First-impression tests are
// next, since their players are the hardest to replace. In each turn, earlier sessions go first.
fn turn(session: Session) -> Int {
  if session.is_locked { 0 } else if session.audience is :newcomers { 1 } else { 2 }
}

fn opened(draft: Draft, slot: Slot) -> Draft {
  claim if succeeds { result.keeps_fixed_seats(draft) }

  if draft.session(slot).is_locked_empty() { fail Shortfall.locked_empty }
  plain = gathered(copy draft, slot)
  if not plain.is_short(slot) { return plain }
  found = plain.player_counts[slot]
  if draft.session(slot).audience is :experienced { fail Shortfall.too_few(found) }

  // Someone who sat down early may have left no time to teach, so try with that time set aside.
  var held = copy draft
  held.held_for_teaching = slot
  var taught = gathered(held, slot) catch _ { fail Shortfall.no_time_to_teach }
  if taught.is_short(slot) {
    fail Shortfall.too_few(max(found, taught.player_counts[slot]))
  }

  taught.held_for_teaching = none
  taught
}

// If only an earlier table's teaching time is in the way, that table may manage without newcomers.
fn opened_by_skipping_a_lesson(draft: Draft, slot: Slot) -> Draft? {
  claim if result is some(found) { found.keeps_fixed_seats(draft) }

  for earlier in draft.open_slots() {
    session = draft.session(earlier)
    if session.audience is not :anyone or not draft.overlap(earlier, slot) { continue }
    if session.span(0).overlaps(draft.span(slot)) { continue }

    var trial = draft
    for player in draft.players(earlier) {
      if draft.is_new(player, earlier) { _ = trial.leave(player, earlier) }
    }

    trial = opened(trial, slot) catch _ { continue }
    recruit_the_fewest(edit trial, earlier)
    if not trial.is_short(earlier) { return trial }
  }

  none
}

// Seats the designer, those who were asked for, and as many of the fewest players as can be found.
fn gathered(take draft: Draft, slot: Slot) -> Draft {
  claim if succeeds { result.keeps_fixed_seats(old draft) }

  if not draft.is_open(slot) { seat_designer(edit draft, slot) }
  for person in recruiting.candidates(draft, slot, it => draft.is_fixed(it, slot)) {
    if not draft.is_full(slot) { _ = recruiting.bring(edit draft, person, slot) }
  }

  recruit_the_fewest(edit draft, slot)
  draft
}

fn recruit_the_fewest(edit draft: Draft, slot: Slot) {
  claim draft.keeps_fixed_seats(old draft)

  while draft.is_short(slot) {
    if not recruiting.recruit(edit draft, slot, :may_shrink) { return }
  }
}

fn seat_designer(edit draft: Draft, slot: Slot) {
  claim draft.keeps_fixed_seats(old draft)

  designer = draft.designer(slot)
  if draft.people[designer].is_away { fail Shortfall.designer_away }
  if not draft.people[designer].hours().covers(draft.span(slot)) {
    fail Shortfall.outside_designers_hours
  }

  if draft.rival_for_table(slot) is some(rival) {
    fail Shortfall.table_taken(draft.session(rival).id)
  }

  if recruiting.bring(edit draft, designer, slot) { return }
  clash = draft.diaries[designer].first_where(other => draft.overlap(slot, other))
    else panic("only a clash keeps a designer who's here from a free table")
  fail Shortfall.designer_busy(draft.session(clash).id)
}
