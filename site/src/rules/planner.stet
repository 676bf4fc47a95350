// Proposes who should sit where. This file has the stages of a plan, in order, and each stage's
// work is in the module that it calls. All that's proved of them is that `filled` unseats no
// designer, nor anyone who was asked for. A Plan checks whatever comes of them.
import ./carrying
import ./day { Day, PersonId, SessionId }
import ./draft { Draft, Seating }
import ./gathering
import ./keeping
import ./locks
import ./reseating
import ./sharing
import ./shortages
import ./shortfall { Shortfalls }

pub data Proposal { players: Map<SessionId, List<PersonId>>, shortfalls: Shortfalls }

pub fn propose(day: Day) -> Proposal { propose_within(day, reseating.step_limit(day)) }

// The tests pass other limits, to see what the usual one costs.
pub fn propose_within(day: Day, step_limit: Int?) -> Proposal {
  // A search that starts from the cards could find what the last one gave up on, and handing them
  // out mustn't change a seat. So there's none until the day has changed.
  Seating { draft, shortfalls, .. } = if day.is_as_handed_out() {
    keeping.as_printed(day)
  } else {
    seated_afresh(day, step_limit)
  }

  players = Map.of(draft.open_slots(), slot => (draft.session(slot).id, draft.player_ids(slot)))
  Proposal { players, shortfalls: shortages.verified(draft, shortfalls, reseating.step_limit(day)) }
}

// The locked seats are settled, and the day is filled as if no cards were out. If any are, it's
// then brought as near to them as it can be. `run` sees that carried minutes cost neither stage
// anything that comes before the balance.
fn seated_afresh(day: Day, step_limit: Int?) -> Seating {
  var drafts = carrying.Drafts(Draft.of(locks.settled(day)))
  usual = drafts.run(draft => filled(copy draft, step_limit))
  if day.handouts is none { return usual }
  drafts.run(draft => keeping.kept_to_cards(draft, step_limit))
}

// Each session gets its fewest players, and the spare seats are shared out. A search then tries to
// fill the sessions that are left, and to meet the requests. If it can, the spare seats are shared
// out again.
fn filled(take draft: Draft, step_limit: Int?) -> Seating {
  claim result.draft.keeps_fixed_seats(old draft)

  gathering.open_locked(edit draft)
  _ = gathering.open_the_rest(edit draft)
  var shortfalls = sharing.share_out(edit draft)
  if reseating.open_more(edit draft, step_limit) {
    sharing.clear_spare_seats(edit draft)
    shortfalls = sharing.share_out(edit draft)
  }

  Seating { draft, shortfalls }
}
