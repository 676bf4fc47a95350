// The planner's working copy of a seating. Unlike a Schedule it can be changed in any order, and
// may have tables that are still short of players. It isn't proved to keep the rules of seating,
// since a Schedule checks whatever comes of it.
import ./clock { Span }
import ./day { Day, Game, Person, PersonId, Session }
import ./handouts { Line }
import ./schedule { Schedule }
import ./shortfall { Shortfalls }

// A session's position among the day's sessions, in order of their starts.
pub type Slot = Size

// A person's position among the day's people.
pub type Attendee = Size

// `knew_before` says, for each attendee, whether they knew the game before today.
// `handed_out` has those whose cards seat them there, and `card_span` the times that the cards
// give.
pub data Booking {
  session: Session,
  game: Game,
  designer: Attendee,
  knew_before: List<Bool>,
  handed_out: List<Attendee> = [],
  card_span: Span? = none,
}

pub type Draft {
  // The planner copies a draft for each thing that it tries, so what never changes is shared.
  pub readonly people: Frozen<List<Person>>,
  pub readonly bookings: Frozen<List<Booking>>,
  pub readonly has_a_game: Frozen<List<Bool>>,
  pub readonly had_a_card: Frozen<List<Bool>>,
  carried_balances: Frozen<List<Int>>,
  // Each attendee's diary has the slots that they play in or run, in order.
  pub readonly diaries: List<List<Slot>>,
  pub readonly player_counts: List<Int>,
  newcomer_counts: List<Int>,
  // This slot keeps its teaching time even while it has no newcomers.
  pub held_for_teaching: Slot? = none,
}
  claim @diaries.size == @people.size

// What a stage of the planner comes to, with why each session that isn't open couldn't be. If it
// kept to the cards, `before_top_up` is the draft before those who had none took spare seats.
pub data Seating { draft: Draft, shortfalls: Shortfalls, before_top_up: Draft? = none }

pub fn Draft.new(day: Day) -> Draft {
  people = day.people.values()
  cards = people.map(person => day.card_held_by(person.id))
  bookings = day.sessions_in_order().map(session => {
    game = day.game(session.game)
    designer = people.find_where(it => it.id == game.designer) else panic("a game has a designer")
    Booking {
      session,
      game,
      designer,
      knew_before: people.map(it => game.was_known_by(it.id)),
    }.with_cards(cards)
  })

  Draft {
    diaries: List.filled(people.size, List<Slot>()),
    player_counts: List.filled(bookings.size, 0),
    newcomer_counts: List.filled(bookings.size, 0),
    has_a_game: Frozen.of(people.map(person => not day.games_by(person.id).is_empty())),
    had_a_card: Frozen.of(
      people.map(person => day.handouts is some(out) and out.cards.has(person.id))
    ),
    carried_balances: Frozen.of(people.map(person => day.carried.balance(person.id))),
    people: Frozen.of(people),
    bookings: Frozen.of(bookings),
  }
}

// Returns a draft that has the schedule's seats.
pub fn Draft.of(schedule: Schedule) -> Draft {
  people = schedule.day.people.keys()
  var draft = Draft(schedule.day)
  ids = draft.bookings.map(booking => booking.session.id)
  draft.reseat((person, slot) => {
    schedule.sitting(ids[slot]) is some(sitting) and sitting.involves(people[person])
  })

  draft
}

// A line for another game doesn't count, though it will again if the game is changed back.
fn Booking.with_cards(take self, cards: [List<Line>]) -> Booking {
  for person, card in cards {
    line = card.first_where(it => it.session == @session.id and it.game == @game.id) else continue
    @card_span = line.span
    if line.part is not :runs and person != @designer { @handed_out.push(person) }
  }

  self
}

// Returns a draft of the same day that has just these seats.
pub fn Draft.with_seats(self, is_seated: fn(Attendee, Slot) -> Bool) -> Draft {
  var draft = copy self
  for person in @attendees() {
    draft.write_diary(person, @slots().filter(slot => is_seated(person, slot)))
  }

  draft
}

pub fn Draft.with_seats_of(self, other: Draft) -> Draft {
  @with_seats((person, slot) => other.diaries[person].has(slot))
}

pub fn Draft.has_carried_balances(self) -> Bool { @carried_balances.any(balance => balance != 0) }

// Returns a draft with the same seats, in which only today's minutes count.
pub fn Draft.with_nothing_carried(self) -> Draft {
  Draft { ..self, carried_balances: Frozen.of(List.filled(@people.size, 0)) }
}

// Returns the draft with other terms for some slots, at which nobody may be seated.
pub fn Draft.with_bookings(take self, slots: [Slot], change: fn(Booking) -> Booking) -> Draft {
  @bookings = Frozen.of(@slots().map(slot => {
    if slots.has(slot) { change(@bookings[slot]) } else { @bookings[slot] }
  }))

  self
}

pub fn Draft.was_handed_out(self, slot: Slot) -> Bool { @bookings[slot].card_span is not none }

pub fn Draft.is_on_card(self, person: Attendee, slot: Slot) -> Bool {
  @bookings[slot].handed_out.has(person)
}

pub fn Draft.session(self, slot: Slot) -> read Session { @bookings[slot].session }

pub fn Draft.designer(self, slot: Slot) -> Attendee { @bookings[slot].designer }

pub fn Draft.slots(self) -> List<Slot> { List.filled_by(@bookings.size, slot => slot) }

// Returns the slots in the order that they choose their players. Locked sessions are first, since
// they may have been played already. First-impression tests are next, since their players are the
// hardest to replace. Within each kind, earlier sessions go first.
pub fn Draft.turns(self) -> List<Slot> {
  @slots().sorted_by(slot => {
    session = @session(slot)
    if session.is_locked { 0 } else if session.audience is :newcomers { 1 } else { 2 }
  })
}

pub fn Draft.attendees(self) -> List<Attendee> { List.filled_by(@people.size, person => person) }

// A slot is open once its designer has sat down.
pub fn Draft.is_open(self, slot: Slot) -> Bool { @diaries[@designer(slot)].has(slot) }

pub fn Draft.open_slots(self) -> List<Slot> { @slots().filter(slot => @is_open(slot)) }

// Returns the first-impression tests that are open.
pub fn Draft.open_tests(self) -> List<Slot> {
  @slots().filter(slot => @session(slot).audience is :newcomers and @is_open(slot))
}

pub fn Draft.players(self, slot: Slot) -> List<Attendee> {
  @attendees().filter(person => person != @designer(slot) and @diaries[person].has(slot))
}

pub fn Draft.player_ids(self, slot: Slot) -> List<PersonId> {
  claim every person in 0..@people.size {
    if @diaries[person].has(slot) and person != @designer(slot) { result.has(@people[person].id) }
  }

  @players(slot).map(person => @people[person].id)
}

pub fn Draft.is_short(self, slot: Slot) -> Bool { @player_counts[slot] < @session(slot).fewest }

pub fn Draft.is_full(self, slot: Slot) -> Bool { @player_counts[slot] >= @session(slot).most }

pub fn Draft.is_same_game(self, a: Slot, b: Slot) -> Bool { @session(a).game == @session(b).game }

pub fn Draft.span(self, slot: Slot) -> Span {
  is_taught = @newcomer_counts[slot] > 0
    or @held_for_teaching == slot
    or @session(slot).audience is :newcomers
  if is_taught { @taught_span(slot) } else { @session(slot).span(0) }
}

// Returns the span that the slot would have once the person had joined it.
pub fn Draft.span_with(self, person: Attendee, slot: Slot) -> Span {
  if @is_new(person, slot) and @session(slot).audience is :anyone {
    @taught_span(slot)
  } else {
    @span(slot)
  }
}

pub fn Draft.taught_span(self, slot: Slot) -> Span {
  @session(slot).span(@bookings[slot].game.teach_minutes)
}

pub fn Draft.overlap(self, a: Slot, b: Slot) -> Bool { a != b and @span(a).overlaps(@span(b)) }

pub fn Draft.is_allowed(self, person: Attendee, slot: Slot) -> Bool {
  @session(slot).allows(@people[person].id)
}

// Whether the person, once seated, has to stay.
pub fn Draft.is_fixed(self, person: Attendee, slot: Slot) -> Bool {
  claim result == has_to_stay(@people, @bookings, person, slot)

  person == @designer(slot) or @session(slot).asked_for.has(@people[person].id)
}

// Every designer who had sat down still has their seat, and so does everyone who was asked for.
pub spec fn Draft.keeps_fixed_seats(self, before: Draft) -> Bool {
  @is_same_day_as(before) and every person in 0..before.diaries.size {
    every slot in before.diaries[person] {
      not has_to_stay(before.people, before.bookings, person, slot) or @diaries[person].has(slot)
    }
  }
}

spec fn Draft.is_same_day_as(self, other: Draft) -> Bool {
  identical(@people, other.people)
    and identical(@bookings, other.bookings)
    and @diaries.size == other.diaries.size
}

spec fn has_to_stay(people: [Person], bookings: [Booking], person: Int, slot: Slot) -> Bool {
  booking = bookings.get(slot) else return false
  person == booking.designer
    or (people.get(person) is some(who) and booking.session.asked_for.has(who.id))
}

// A quick test that rules out most of those whom `join` would refuse.
pub fn Draft.might_join(self, person: Attendee, slot: Slot) -> Bool {
  span = @span(slot)
  @session(slot).audience.admits(@is_new(person, slot))
    and not @diaries[person].any(other => @span(other).overlaps(span))
}

pub fn Draft.is_new(self, person: Attendee, slot: Slot) -> Bool {
  not @bookings[slot].knew_before[person]
    and not @diaries[person].any(other => other < slot and @is_same_game(other, slot))
}

// Returns an open slot that needs the same table at the same time.
pub fn Draft.rival_for_table(self, slot: Slot) -> Slot? {
  for other, booking in @bookings {
    if booking.session.table != @session(slot).table { continue }
    if @overlap(slot, other) and @is_open(other) { return other }
  }

  none
}

pub fn Draft.join(edit self, person: Attendee, slot: Slot) -> Bool {
  claim @keeps_fixed_seats(old self)

  @set_diary(person, @diaries[person] + [slot])
}

pub fn Draft.leave(edit self, person: Attendee, slot: Slot) -> Bool {
  claim @keeps_fixed_seats(old self)

  not @is_fixed(person, slot)
    and @set_diary(person, @diaries[person].filter(other => other != slot))
}

// Returns false, and changes nothing, if the diary would break a rule for anyone.
pub fn Draft.set_diary(edit self, person: Attendee, diary: [Slot]) -> Bool {
  spec has_every_fixed_seat = every slot in old @diaries[person] {
    diary.has(slot) or not has_to_stay(old @people, old @bookings, person, slot)
  }

  claim if has_every_fixed_seat { @keeps_fixed_seats(old self) }

  before = copy @diaries[person]
  @write_diary(person, diary.sorted())
  if @can_keep_diary(person) and diary.all(slot => @has_time_to_teach(person, slot)) { return true }
  @write_diary(person, before)
  false
}

// Replaces every seat that isn't fixed, all at once, since the rules may not hold partway.
pub fn Draft.reseat(edit self, is_seated: fn(Attendee, Slot) -> Bool) {
  claim @keeps_fixed_seats(old self)

  for person in @attendees() {
    fixed = @diaries[person].filter(slot => @is_fixed(person, slot))
    others = @slots().filter(slot => is_seated(person, slot) and not fixed.has(slot))
    @write_diary(person, (fixed + others).sorted())
  }
}

fn Draft.write_diary(edit self, person: Attendee, take diary: List<Slot>) {
  @count_seats(person, -1)
  @diaries[person] = diary
  @count_seats(person, 1)
}

fn Draft.count_seats(edit self, person: Attendee, change: Int) {
  claim @is_same_day_as(old self) and @diaries == old @diaries

  for slot in copy @diaries[person] {
    if person != @designer(slot) { @player_counts[slot] += change }
    if @is_new(person, slot) { @newcomer_counts[slot] += change }
  }
}

fn Draft.can_keep_diary(self, person: Attendee) -> Bool {
  if @people[person].is_away { return @diaries[person].is_empty() }
  var free_from: Int = @people[person].arrives
  for slot in @diaries[person] {
    is_welcome = @is_allowed(person, slot) and @session(slot).audience.admits(@is_new(person, slot))
    if person != @designer(slot) and not is_welcome { return false }
    if @session(slot).start < free_from { return false }
    free_from = @span(slot).end
  }

  free_from <= @people[person].leaves
}

// A table's first newcomer makes it end later, which has to suit everyone who's there.
fn Draft.has_time_to_teach(self, person: Attendee, slot: Slot) -> Bool {
  is_first_newcomer = @newcomer_counts[slot] == 1 and @is_new(person, slot)
  if not is_first_newcomer { return true }
  @rival_for_table(slot) is none
    and @can_keep_diary(@designer(slot))
    and @players(slot).all(player => @can_keep_diary(player))
}

// Returns a designer's minutes given less their minutes received, over every meeting so far. It's 0
// for someone who has no game, since they neither owe time nor are owed it.
pub fn Draft.credit(self, person: Attendee) -> Int {
  if not @has_a_game[person] { return 0 }
  @carried_balances[person] + @diaries[person].sum(slot => {
    @span(slot).minutes() * if @designer(slot) == person { -@player_counts[slot] } else { 1 }
  })
}
