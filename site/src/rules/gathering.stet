// Opens sessions one at a time, by gathering each one's designer and its fewest players.
import ./draft { Draft, Slot }
import ./recruiting
import ./shortfall { Shortfall, Shortfalls }

// What came of giving each session that wasn't open a turn. `shortfalls` has why any still isn't.
pub data Round { has_opened_any: Bool = false, shortfalls: Shortfalls = Map() }

pub fn open_locked(edit draft: Draft) {
  claim draft.keeps_fixed_seats(old draft)

  locked = draft.slots().filter(slot => draft.session(slot).is_locked)
  _ = open_sessions(edit draft, locked)
  for slot in locked { open_lessons_for(edit draft, slot) }
}

pub fn open_the_rest(edit draft: Draft) -> Round {
  claim draft.keeps_fixed_seats(old draft)

  open_sessions(edit draft, draft.turns())
}

// A slot that has opened is never closed for another's sake.
fn open_sessions(edit draft: Draft, slots: [Slot]) -> Round {
  claim draft.keeps_fixed_seats(old draft)

  var round = Round {}
  for slot in slots {
    if draft.is_open(slot) { continue }
    draft = opened(draft, slot) catch shortfall {
      opened_by_skipping_a_lesson(draft, slot) else {
        round.shortfalls[draft.session(slot).id] = shortfall
        continue
      }
    }

    round.has_opened_any = true
  }

  round
}

// A locked session may need an earlier one that isn't locked, to teach its players or those of a
// table whose teaching time is in its way. That opens out of turn, if it wins this one a player.
fn open_lessons_for(edit draft: Draft, slot: Slot) {
  claim draft.keeps_fixed_seats(old draft)

  learners = [slot] + draft.open_slots().filter(it => draft.overlap(it, slot))
  var trial = draft
  for lesson in 0..slot {
    invariant draft.keeps_fixed_seats(old draft) and trial.keeps_fixed_seats(draft)

    if trial.is_open(lesson) or not learners.any(it => trial.is_same_game(lesson, it)) { continue }
    trial = opened(trial, lesson) catch _ { continue }
    trial = opened(trial, slot) catch _ { continue }
    if trial.player_counts[slot] > draft.player_counts[slot] { draft = copy trial }
  }
}

fn opened(draft: Draft, slot: Slot) -> Draft {
  claim if succeeds { result.keeps_fixed_seats(draft) }

  if draft.session(slot).is_locked_empty() { fail Shortfall.locked_empty }
  first_try = gathered(copy draft, slot)
  if not first_try.is_short(slot) { return first_try }
  found = first_try.player_counts[slot]
  if draft.session(slot).audience is :experienced { fail Shortfall.too_few(found) }

  // Someone who sat down early may have left no time to teach, so try with that time set aside.
  var held = copy draft
  held.held_for_teaching = slot
  var taught = gathered(held, slot) catch _ { fail Shortfall.no_time_to_teach }
  if taught.is_short(slot) {
    fail Shortfall.too_few(max(found, taught.player_counts[slot]))
  }

  taught.held_for_teaching = none
  taught
}

// If only an earlier table's teaching time is in the way, that table may manage without newcomers.
fn opened_by_skipping_a_lesson(draft: Draft, slot: Slot) -> Draft? {
  claim if result is some(found) { found.keeps_fixed_seats(draft) }

  for earlier in draft.open_slots() {
    session = draft.session(earlier)
    if session.audience is not :anyone or not draft.overlap(earlier, slot) { continue }
    if session.span(0).overlaps(draft.span(slot)) { continue }

    var trial = draft
    for player in draft.players(earlier) {
      if draft.is_new(player, earlier) { _ = trial.leave(player, earlier) }
    }

    trial = opened(trial, slot) catch _ { continue }
    recruit_the_fewest(edit trial, earlier)
    if not trial.is_short(earlier) { return trial }
  }

  none
}

// Seats the designer, those who were asked for, and as many of the fewest players as can be found.
fn gathered(take draft: Draft, slot: Slot) -> Draft {
  claim if succeeds { result.keeps_fixed_seats(old draft) }

  if not draft.is_open(slot) { seat_designer(edit draft, slot) }
  for person in recruiting.candidates(draft, slot, it => draft.is_fixed(it, slot)) {
    if not draft.is_full(slot) { _ = recruiting.bring(edit draft, person, slot) }
  }

  recruit_the_fewest(edit draft, slot)
  draft
}

fn recruit_the_fewest(edit draft: Draft, slot: Slot) {
  claim draft.keeps_fixed_seats(old draft)

  while draft.is_short(slot) {
    if not recruiting.recruit(edit draft, slot, :may_shrink) { return }
  }
}

fn seat_designer(edit draft: Draft, slot: Slot) {
  claim draft.keeps_fixed_seats(old draft)

  designer = draft.designer(slot)
  if draft.people[designer].is_away { fail Shortfall.designer_away }
  if not draft.people[designer].hours().covers(draft.span(slot)) {
    fail Shortfall.outside_designers_hours
  }

  if draft.rival_for_table(slot) is some(rival) {
    fail Shortfall.table_taken(draft.session(rival).id)
  }

  if recruiting.bring(edit draft, designer, slot) { return }
  clash = draft.diaries[designer].first_where(other => draft.overlap(slot, other))
    else panic("only a clash keeps a designer who's here from a free table")
  fail Shortfall.designer_busy(draft.session(clash).id)
}
