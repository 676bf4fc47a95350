// Saves newcomers for the first-impression tests, since nobody is new to a game twice.
import ./draft { Attendee, Draft, Slot }
import ./recruiting

// Gives the empty seats at first-impression tests to those whom only spare seats keep away, and
// returns whether there were any. A seat can turn spare, or change hands, after the tests have
// chosen.
pub fn save(edit draft: Draft) -> Bool {
  claim draft.keeps_fixed_seats(old draft)

  var has_saved = false
  for test in draft.open_tests() {
    newcomers = recruiting.candidates(draft, test, it => not draft.bookings[test].knew_before[it])
    for person in newcomers {
      if not draft.is_full(test) and move_to_test(edit draft, person, test) { has_saved = true }
    }
  }

  has_saved
}

fn move_to_test(edit draft: Draft, person: Attendee, test: Slot) -> Bool {
  claim draft.keeps_fixed_seats(old draft)

  diary = copy draft.diaries[person]
  spare = diary.filter(slot => is_spare(draft, person, slot))
  in_the_way = diary.filter(slot => recruiting.are_exclusive(draft, person, slot, test))
  if not in_the_way.all(slot => spare.has(slot)) { return false }

  var emptied = copy draft
  _ = emptied.set_diary(person, [])
  wanted = (diary.filter(slot => not in_the_way.has(slot)) + [test]).sorted()
  fitting = seats_that_fit(emptied, person, wanted, spare) else return false
  draft.set_diary(person, diary.filter(slot => fitting.has(slot) or not spare.has(slot)) + [test])
}

fn is_spare(draft: Draft, person: Attendee, slot: Slot) -> Bool {
  session = draft.session(slot)
  session.audience is not :newcomers
    and draft.player_counts[slot] > session.fewest
    and not draft.is_fixed(person, slot)
}

// Seats the person at each wanted slot in turn, and returns their diary. Someone who has given up a
// lesson may be new at a later table, where they're unwelcome or take time to teach. Only spare
// seats give way to that, and it's none if they aren't enough.
fn seats_that_fit(draft: Draft, person: Attendee, wanted: [Slot], spare: [Slot]) -> List<Slot>? {
  next = wanted.first() else return draft.diaries[person]
  var trial = copy draft
  if trial.join(person, next) { return seats_that_fit(trial, person, wanted[1..], spare) }
  if spare.has(next) and seats_that_fit(draft, person, wanted[1..], spare) is some(diary) {
    return diary
  }

  last = try draft.diaries[person].last()
  if not (spare.has(last) and draft.overlap(last, next) and trial.leave(person, last)) {
    return none
  }

  seats_that_fit(trial, person, wanted, spare)
}
