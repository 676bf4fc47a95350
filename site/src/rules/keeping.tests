import json
import random
import ./cards
import ./checks { Seat, can_all_fill, has_an_implausible_reason, is_accepted, members }
import ./checks { missed_a_seating, missed_a_wish, wishes }
import ./day { Game, GameId, Person, PersonId, Session, SessionId }
import ./drawn_days { convention, crowded_day, handed_out_and_changed, odd_day, seeds }
import ./drawn_days { small_changed_days, small_days_with_latecomers, usual_day, with_a_past }
import ./drawn_days { with_absences, with_wishes }
import ./fixtures { at, book, day_that_needs_ed_taught, hand_out, handed_out_day, owing, people }
import ./fixtures { room, seating, set_away, set_hours, set_known_by }
import ./handouts { Handouts, Line }
import ./ledger { Ledger }
import ./plan { Plan }
import ./planner

test "the seats stay once the requests are cleared, and a spare one stays empty" {
  var day = handed_out_day()
  expect seating(day) == [[2, 3, 4], [2, 3], [2, 3]]
  set_away(edit day, 4)
  expect seating(day) == [[2, 3], [2, 3], [2, 3]]
}

test "a session whose game changes has no seats handed out, until it's changed back" {
  day = handed_out_day()
  first = day.sessions_in_order()[0]
  changed = day.with_sessions([Session { ..first, game: GameId(1), fewest: 1 }])
  expect seating(changed)[0].size == 1
  expect seating(changed.with_sessions([first])) == seating(day)
}

test "a session that's added in place of another has only its fewest players" {
  var day = handed_out_day()
  day.remove_session(day.sessions_in_order()[2].id)
  book(edit day, 0, at(14), (1, 2), audience: :experienced)
  expect seating(day)[2].size == 1
}

test "a session that's added has more than its fewest players, if another needs them taught" {
  var day = hand_out(room(5, games: 1))
  book(edit day, 0, at(10), (1, 4))
  book(edit day, 0, at(14), (3, 4), audience: :experienced)
  expect seating(day).map(it => it.size) == [3, 3]
}

test "a new first-impression test empties a handed-out session only once it's locked" {
  var day = handed_out_day()
  var added = copy day.session(book(edit day, 1, at(10), (3, 3), audience: :newcomers))
  expect seating(day) == [[2, 3, 4], [], [2, 3], [2, 3]]
  added.lock(people([3, 4, 5]))
  expect seating(day.with_sessions([added]))[..2] == [[], [3, 4, 5]]
}

test "a new lesson fills a handed-out session, but not if that would empty another" {
  var day = room(4, games: 2)
  set_known_by(edit day, 0, [3])
  first = book(edit day, 0, at(13), (1, 1), audience: :experienced)
  book(edit day, 1, at(15), (1, 1), table: 0)
  day = hand_out(day)
  set_away(edit day, 3)
  book(edit day, 0, at(10), (1, 1))
  expect seating(day) is [[_], [_], [_]]
  expect seating(day.with_sessions([Session { ..day.session(first), start: at(15) }]))
    is [[_], [], [_]]
}

test "a lock that names more people than it has seats keeps the one who was handed a card" {
  var day = room(5, games: 1)
  var session = copy day.session(book(edit day, 0, at(10), (1, 1)))
  session.lock(people([3, 4]))
  day = hand_out(day.with_sessions([session]))
  set_known_by(edit day, 0, [4])
  expect seating(day) == [[3]]
  day.take_back()
  expect seating(day) == [[4]]
}

fn asking_for_bo(day: Day) -> Day {
  day.with_sessions([Session { ..day.sessions_in_order()[0], asked_for: people([1]) }])
}

test "a new request never empties a handed-out session, though one that's on a card stays" {
  day = day_that_needs_ed_taught()
  expect seating(asking_for_bo(hand_out(day))) == [[2, 3, 4], [2, 3, 4]]
  var asked = hand_out(asking_for_bo(day))
  set_hours(edit asked, 2, at(11), at(18))
  expect seating(asked) == [[1, 2, 3], []]
}

test "a request that's on a card gives way to a session that would fill with no cards out" {
  var day = hand_out(fixtures.requested_day())
  book(edit day, 1, at(10), (2, 2), audience: :newcomers)
  expect seating(day) == [[2, 3], [4, 5], [2, 3], [2, 3]]
}

test "a stand-in is a guest who knows the game, before one who'd have to be taught" {
  var day = room(7, games: 1)
  knower = each(2, 4, 6)
  set_known_by(edit day, 0, [1, knower])
  book(edit day, 0, at(10), (1, 1))
  day = hand_out(day)
  set_away(edit day, 1)
  expect seating(day) == [[knower]]
}

// The person runs Comet for Ann at 16:00, so they owe her time.
fn give_a_game_to(edit day: Day, person: Int) {
  day.put_game(Game { ..day.game(GameId(2)), designer: PersonId(person) })
  id = book(edit day, 2, at(16), (1, 1))
  day.put_session(Session { ..day.session(id), asked_for: people([0]) })
}

test "a new seat goes to a designer who owes time, along with any lesson that it needs" {
  var day = room(7)
  debtor = each(4, 5, 6)
  give_a_game_to(edit day, debtor)
  first = book(edit day, 0, at(10), (1, 1))
  day.put_session(Session { ..day.session(first), asked_for: people([3]) })
  is_a_lesson = each(false, true)
  if is_a_lesson { book(edit day, 0, at(12), (1, 1), audience: :experienced) }
  day = hand_out(day)
  set_away(edit day, 3)
  seats = seating(day)
  expect seats[0] == [debtor] and (not is_a_lesson or seats[1] == [debtor])
}

test "if one of two has to lose a seat, it isn't the one who owes time" {
  var day = room(5)
  debtor = each(3, 4)
  give_a_game_to(edit day, debtor)
  id = book(edit day, 0, at(10), (2, 2))
  day = hand_out(day.with_sessions([Session { ..day.session(id), asked_for: people([3, 4]) }]))
  day.put_session(Session { ..day.session(id), asked_for: [], fewest: 1, most: 1 })
  expect seating(day) == [[debtor], [0]]
}

test "someone who had no card takes a spare seat, unless teaching them would change a card" {
  var day = room(4, games: 1)
  set_known_by(edit day, 0, [1])
  set_hours(edit day, 2, at(16), at(18))
  set_away(edit day, 3)
  id = book(edit day, 0, at(10), (1, 1))
  day = hand_out(day)
  day.put_session(Session { ..day.session(id), most: 4 })
  for person in 2..=4 { set_hours(edit day, person, at(10), at(18)) }
  expect seating(day) == [[1]]

  // Cy had an empty card, Di was away, and Ed is new.
  set_known_by(edit day, 0, [1, 2, 3, 4])
  expect seating(day) == [[1, 3, 4]]
}

test "someone who had no card may be taught, if that brings back the times on the other cards" {
  var day = room(3, games: 1)
  set_known_by(edit day, 0, [1])
  book(edit day, 0, at(10), (1, 2))
  day = hand_out(day)
  set_away(edit day, 2)
  set_hours(edit day, 3, at(10), at(18))
  expect cards.changes(Plan.of(day).schedule).map(it => it.person.name) == ["Di"]
}

test "someone who had no card is saved for a first-impression test that has a spare seat" {
  var day = room(3, games: 1)
  book(edit day, 0, at(10), (1, 3))
  book(edit day, 0, at(14), (1, 1), audience: :newcomers)
  day = hand_out(day)
  day.put_session(Session { ..day.sessions_in_order()[1], most: 2 })
  set_hours(edit day, 3, at(10), at(18))
  expect seating(day) is [[_], [_, 3]]
}

// The rest compare the planner with trying every seating, by README.md's order of importance.
fn has_line_for(day: Day, person: PersonId, session: Session, as_player: Bool) -> Bool {
  day.card_held_by(person).any(line => {
    line.session == session.id
      and line.game == session.game
      and (not as_player or line.part is not :runs)
  })
}

fn was_handed_out(day: Day, session: Session) -> Bool {
  day.people.keys().any(person => has_line_for(day, person, session, false))
}

fn holders(day: Day, session: Session) -> List<PersonId> {
  day.people.keys().filter(person => has_line_for(day, person, session, true))
}

// Returns how many handed-out seats are lost at these tables, and how many new ones are given.
fn cost(schedule: Schedule) -> (Int, Int) {
  var lost = 0, given = 0
  for sitting in schedule.sittings {
    held = holders(schedule.day, sitting.session)
    lost += held.count(person => not sitting.players.has(person))
    given += sitting.players.count(person => not held.has(person))
  }

  (lost, given)
}

// Whether any seating of these sessions has the seats that are to be kept, and costs less.
fn can_cost_less(than: (Int, Int), kept: [Seat], schedule: Schedule, sessions: [Session]) -> Bool {
  if cost(schedule) >= than { return false }
  session = sessions.first() else return true
  everyone = schedule.day.people.keys()
  for group in 0..(1 << everyone.size) {
    players = members(group, everyone)
    if not session.fewest <= players.size <= session.most { continue }
    if kept.any(seat => seat.session == session.id and not players.has(seat.person)) { continue }
    var next = schedule
    if next.seat(session.id, players) and can_cost_less(than, kept, next, sessions[1..]) {
      return true
    }
  }

  false
}

fn costs_too_much(schedule: Schedule) -> Bool {
  sessions = schedule.sittings.map(it => it.session)
  can_cost_less(cost(schedule), wishes(schedule), Schedule(schedule.day), sessions)
}

// Whether a handed-out session is unfilled that could go ahead but for a request, or for sessions
// that are neither handed out nor locked.
fn empties_a_handed_out_session(schedule: Schedule) -> Bool {
  day = schedule.day
  locked_seats = wishes(schedule).filter(seat => day.session(seat.session).is_locked)
  sessions = day.sessions_in_order().filter(it => it.is_locked or was_handed_out(day, it))
  sessions.filter(it => was_handed_out(day, it) and schedule.sitting(it.id) is none).any(extra => {
    wanted = sessions.filter(it => it.id == extra.id or schedule.sitting(it.id) is not none)
    can_all_fill(locked_seats, Schedule(day), wanted)
  })
}

// Whether a locked session has fewer of its players than it would with no cards out.
fn loses_a_locked_seat(schedule: Schedule) -> Bool {
  var day = schedule.day
  day.take_back()
  Plan.of(day).schedule.sittings.filter(it => it.session.is_locked).any(usual => {
    (schedule.sitting(usual.session.id)?.players.size else 0) < usual.players.size
  })
}

// Returns the day as it would be if all who had no card had been handed an empty one.
fn with_empty_cards(take day: Day) -> Day {
  handouts = copy (day.handouts else panic("the cards are out"))
  day.hand_out(Handouts {
    ..handouts,
    cards: Map.of(day.people.keys(), id => (id, day.card_held_by(id))),
  })

  day
}

// Whether each of the others has the same lines, but for times that are back as they were printed.
fn changes_no_other_card(before: Schedule, after: Schedule, takers: [PersonId]) -> Bool {
  before.day.people.keys().filter(it => not takers.has(it)).all(person => {
    (was, now) = (cards.card_for(before, person), cards.card_for(after, person))
    was.size == now.size and now.all(line => {
      printed = before.day.people.keys().flat_map(it => before.day.card_held_by(it))
      is_as_printed =
        printed.any(it => (it.session, it.game, it.span) == (line.session, line.game, line.span))
      was.any(it => it == line or (is_as_printed and it == Line { ..line, span: it.span }))
    })
  })
}

fn with_one_more(schedule: Schedule, seat: Seat, in_place_of: PersonId? = none) -> Schedule? {
  var next = Schedule(schedule.day)
  for sitting in schedule.sittings {
    var players = copy sitting.players
    if sitting.session.id == seat.session {
      players = players.filter(it => it != in_place_of) + [seat.person]
    }

    if not next.seat(sitting.session.id, players) { return none }
  }

  next
}

// Returns each seating that's left when these people give up any of their seats.
fn without_some_seats(schedule: Schedule, takers: [PersonId]) -> List<Schedule> {
  var found: List<Schedule> = [Schedule(schedule.day)]
  for sitting in schedule.sittings {
    theirs = sitting.players.filter(it => takers.has(it))
    found = found.flat_map(before => {
      List.filled_by(1 << theirs.size, group => members(group, theirs)).filter_map(gone => {
        var next = copy before
        is_seated = next.seat(sitting.session.id, sitting.players.filter(it => not gone.has(it)))
        if is_seated { some(next) } else { none }
      })
    })
  }

  found
}

// Carried minutes may have to leave a stand-in's seat to someone else, so that one who had no card
// is free for a first-impression test. Any of the cheapest seatings will then do to start from.
fn adds_just_spare_seats(plain: Schedule, schedule: Schedule, takers: [PersonId]) -> Bool {
  if changes_no_other_card(plain, schedule, takers) { return true }
  tests = schedule.sittings.filter(it => it.session.audience is :newcomers)
  not schedule.day.carried.is_empty()
    and tests.any(test => takers.any(it => test.players.has(it)))
    and without_some_seats(schedule, takers)
      .any(it => not costs_too_much(it) and changes_no_other_card(it, schedule, takers))
}

// `plain` has the seats that there'd be if everyone had had a card.
fn shares_spare_seats_wrongly(plain: Schedule, schedule: Schedule) -> Bool {
  takers = schedule.day.people.keys().filter(it => schedule.day.handouts?.cards.get(it) is none)
  not adds_just_spare_seats(plain, schedule, takers) or takers.any(person => {
    schedule.sittings.any(sitting => {
      with_one_more(schedule, Seat { session: sitting.session.id, person }) is some(next)
        and changes_no_other_card(schedule, next, [person])
    })
  })
}

fn faults(day: Day) -> List<Text> {
  (schedule, plain) = (Plan.of(day).schedule, Plan.of(with_empty_cards(day)).schedule)
  checks = [
    ("breaks a rule", not is_accepted(day)),
    ("loses a locked seat", loses_a_locked_seat(schedule)),
    ("misses a seating", missed_a_seating(day)),
    ("gives an implausible reason", has_an_implausible_reason(day)),
    ("empties a handed-out session", empties_a_handed_out_session(schedule)),
    ("misses a request", missed_a_wish(day)),
    ("costs too much", costs_too_much(plain)),
    ("shares spare seats wrongly", shares_spare_seats_wrongly(plain, schedule)),
  ]

  checks.filter(it => it.1).map(it => "{it.0}")
}

test "on 6,000 small days that have changed, no seating is better by the order of importance" {
  set_time_limit(5m)
  expect seeds(1000)
      .flat_map(seed => small_changed_days(seed).flat_map(faults).map(it => (seed, it)))
    == []
}

test "on a changed small day from any seed, no seating is better by the order of importance" (
  seed: u64,
) {
  set_time_limit(5m)
  expect small_changed_days(seed).flat_map(faults) == []
}

test "with carried minutes, no seating of a changed small day is better by the order of importance" {
  set_time_limit(5m)
  expect seeds(300)
      .filter(seed => small_changed_days(seed).any(it => faults(with_a_past(it, seed)) != []))
    == []
}

test "small days with latecomers and debts keep the order of importance, and can be handed out" {
  set_time_limit(5m)
  expect seeds(300).filter(seed => {
    small_days_with_latecomers(seed)
      .map(it => with_a_past(it, seed))
      .any(day => faults(day) != [] or not is_unchanged_by_handing_out(day))
  }) == []
}

// Adds a guest or a session that's just like one of the day's own.
fn with_a_twin(take day: Day, id: Int, is_a_guest: Bool, seed: u64) -> Day {
  var rng = random.new(seed)
  if is_a_guest {
    day.put_person(Person { ..day.people.values()[rng.below(day.people.size)], id: PersonId(id) })
  } else if rng.choice(day.sessions.values()) is some(session) {
    day.put_session(Session { ..session, id: SessionId(id) })
  }

  day
}

// Returns each session's players by their places in the day, whatever their ids are.
fn places(day: Day) -> List<List<Size?>> {
  seating(day).map(players => players.map(it => day.people.keys().find(PersonId(it))))
}

test "on 1,800 days, what replaces a guest or a session gets the best seating, whatever its id" {
  set_time_limit(5m)
  for seed in seeds(300) {
    for day in [crowded_day(seed, 5, 4), odd_day(seed, 5, 4), crowded_day(seed, 4, 2)] {
      for is_a_guest in [true, false] {
        id = day.unused_id()
        var removed = hand_out(with_a_twin(day, id, is_a_guest, seed))
        if is_a_guest {
          removed.remove_person(PersonId(id))
        } else {
          removed.remove_session(SessionId(id))
        }

        replaced = with_a_twin(removed, removed.unused_id(), is_a_guest, seed)
        with_a_new_id = with_a_twin(removed, id + 100, is_a_guest, seed)
        expect faults(with_a_new_id) == [] and places(replaced) == places(with_a_new_id)
      }
    }
  }
}

// Whether the seats and the reasons are as they were, and nobody has to be told anything.
fn is_unchanged_by_handing_out(day: Day) -> Bool {
  (before, after) = (Plan.of(day), Plan.of(hand_out(day)))
  before.schedule.sittings == after.schedule.sittings
    and before.shortfalls == after.shortfalls
    and cards.changes(after.schedule) == []
}

test "handing out changes no seat, the first time or any other" (seed: u64) {
  set_time_limit(5m)
  for plain in [usual_day(seed), crowded_day(seed, 8, 10), odd_day(seed, 6, 5)] {
    for day in [plain, with_absences(with_wishes(plain, seed), seed)] {
      expect is_unchanged_by_handing_out(day)
      expect is_unchanged_by_handing_out(handed_out_and_changed(day, seed))
    }
  }
}

test "handing out changes no seat with minutes carried over, and nor does changing those" (
  seed: u64,
) {
  set_time_limit(5m)
  day = with_a_past(usual_day(seed), seed)
  expect is_unchanged_by_handing_out(day)
  expect seating(with_a_past(hand_out(day), seed +% 1)) == seating(day)
}

test "handing out changes no seat where another search would find more, even after a reload" {
  expect is_unchanged_by_handing_out(handed_out_and_changed(usual_day(5438), 5438))
  day = usual_day(each(52, 4042))
  expect is_unchanged_by_handing_out(day)

  var renamed = json.decode<Day>(json.encode(hand_out(day)))
  renamed.put_person(Person { ..day.person(PersonId(0)), name: "Anna" })
  renamed.put_game(Game { ..day.game(GameId(0)), title: "Amber", color: :pink })
  expect seating(renamed) == seating(day)
}

test "cards that were edited in a file can't break a rule of seating" {
  var day = hand_out(fixtures.requested_day())
  var handouts = copy (day.handouts else panic("the cards are out"))
  handouts.cards[PersonId(5)] = day.card_held_by(PersonId(2))
  if each(false, true) { handouts.fingerprint = "" }
  day.hand_out(handouts)
  expect is_accepted(day) and Plan.of(day).unfilled() == []
}

// Whether someone has lost a seat that they could simply sit down in, or take from a stand-in.
fn loses_a_seat_for_nothing(schedule: Schedule) -> Bool {
  schedule.sittings.any(sitting => {
    held = holders(schedule.day, sitting.session)
    stand_ins =
      sitting.players.filter(it => not held.has(it) and not sitting.session.asked_for.has(it))
    held.filter(it => not sitting.players.has(it)).any(person => {
      seat = Seat { session: sitting.session.id, person }
      with_one_more(schedule, seat) is not none
        or stand_ins.any(it => with_one_more(schedule, seat, in_place_of: it) is not none)
    })
  })
}

// Whether the person could play for longer by taking a seat that wasn't handed out.
fn could_give_more(schedule: Schedule, person: PersonId) -> Bool {
  balance = Ledger.of(schedule.sittings).balance(person)
  schedule.sittings.any(sitting => {
    seat = Seat { session: sitting.session.id, person }
    sitting.players.filter(it => not holders(schedule.day, sitting.session).has(it)).any(other => {
      with_one_more(schedule, seat, in_place_of: other) is some(next)
        and Ledger.of(next.sittings).balance(person) > balance
    })
  })
}

test "a designer who's deep in debt has every seat that they could simply take, cards or not" {
  set_time_limit(5m)
  expect seeds(500).filter(seed => {
    debtor = Int(seed % 8)
    day = owing(usual_day(seed), [(debtor, 1_000_000)], to: 13)
    var changed = hand_out(usual_day(seed))
    set_away(edit changed, 12)
    [day, owing(changed, [(debtor, 1_000_000)], to: 13)].any(
      it => could_give_more(Plan.of(it).schedule, PersonId(debtor))
    )
  }) == []
}

fn expect_sound_seats(day: Day) {
  schedule = Plan.of(day).schedule
  expect is_accepted(day) and not has_an_implausible_reason(day)
  expect not loses_a_locked_seat(schedule) and not loses_a_seat_for_nothing(schedule)
}

test "on a larger day too, the rules and locks are kept, and no seat is lost for nothing" (
  seed: u64,
) {
  set_time_limit(5m)
  for plain in [usual_day(seed), crowded_day(seed, 10, 12), odd_day(seed, 14, 12)] {
    expect_sound_seats(handed_out_and_changed(plain, seed))
    expect_sound_seats(handed_out_and_changed(with_wishes(plain, seed), seed))
  }
}

test "a convention keeps its rules, locks and handed-out seats, even when a third go home" {
  set_time_limit(5m)
  var day = hand_out(convention())
  expect_sound_seats(handed_out_and_changed(day, 1))
  for person in 40..60 { set_away(edit day, person) }
  expect_sound_seats(day)
  expect is_unchanged_by_handing_out(day)
}

fn seats_within(day: Day, step_limit: Int) -> Schedule {
  var schedule = Schedule(day)
  for id, players in planner.propose_within(day, step_limit).players {
    expect schedule.seat(id, players)
  }

  schedule
}

fn stops_short(day: Day) -> Bool {
  (quick, patient) = (seats_within(day, 40_000), seats_within(day, 40_000_000))
  quick.sittings.map(it => it.session) != patient.sittings.map(it => it.session)
    or cost(quick) != cost(patient)
}

// README.md's figure comes from running this on 10,000 days.
test "the limit on steps costs nothing on the first 500 usual days that have changed" {
  set_time_limit(5m)
  expect seeds(500)
      .filter(it => stops_short(with_empty_cards(handed_out_and_changed(usual_day(it), it))))
    == []
}
