// Shares out the seats that are left once every table that can go ahead has its fewest players.
import ./balancing
import ./draft { Draft, Slot }
import ./gathering
import ./newcomers
import ./recruiting
import ./shortfall { Shortfalls }

// Fills the spare seats, and returns why any session is still unfilled. Spare seats teach more
// people the games, which may let another session go ahead after all.
pub fn share_out(edit draft: Draft) -> Shortfalls {
  claim draft.keeps_fixed_seats(old draft)

  loop {
    fill_spare_seats(edit draft)
    balancing.even_out(edit draft)
    fill_spare_seats(edit draft)
    round = gathering.open_the_rest(edit draft)
    if not round.has_opened_any and not newcomers.save(edit draft) { return round.shortfalls }
  }
}

// Takes each table back toward its fewest players, so that the rest can be shared out afresh. Later
// tables go first, since nobody can leave a lesson that they still need.
pub fn clear_spare_seats(edit draft: Draft) {
  claim draft.keeps_fixed_seats(old draft)

  for slot in draft.open_slots().reversed() {
    for player in draft.players(slot) {
      if draft.player_counts[slot] > draft.session(slot).fewest { _ = draft.leave(player, slot) }
    }
  }
}

fn fill_spare_seats(edit draft: Draft) {
  claim draft.keeps_fixed_seats(old draft)

  // First-impression tests fill right up before any other table can use up a newcomer.
  for slot in draft.open_tests() {
    while not draft.is_full(slot) {
      if not recruiting.recruit(edit draft, slot, :stay_as_full) { break }
    }
  }

  open = draft.open_slots()
  take_turns(edit draft, open, recruiting.seat_someone_free)
}

// The tables seat one more player each in turn, so that one doesn't get every spare player.
pub fn take_turns(edit draft: Draft, slots: [Slot], seat_one: fn(edit Draft, Slot) -> Bool) {
  claim draft.keeps_fixed_seats(old draft)

  var is_growing = true
  while is_growing {
    is_growing = false
    for slot in slots {
      if not draft.is_full(slot) and seat_one(edit draft, slot) { is_growing = true }
    }
  }
}
